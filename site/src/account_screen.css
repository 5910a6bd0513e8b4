.password { max-width: 28rem }
