// Joining, signing in, and a user's own account.
import calls
import server/backend { Password, Session, User }
import ../share/joining { anyone_may_join }
import ./access
import ./account_mail
import ./records { Account }
import ./roles { Role }
import ./state { database, State }

pub type UserName = records.Name

// Something that the page can link to.
pub data Link { key id: Text, name: Text }

// `centers` are those that the user runs, and `children` are their own.
pub data Me { name: Text, email: Text, role: Role, centers: List<Link>, children: List<Link> }

pub fn name_of(db: State, user_id: Str) -> Text { db.accounts.get(user_id)?.name else "" }

export query me(user: User, db: State) -> Me {
  Me {
    name: name_of(db, user.id),
    email: db.accounts.get(user.id)?.email else "",
    role: roles.with_rank(user.role),
    centers: access.centers(db, user).map(((id, center)) => Link { id, name: center.name }),
    children: access.own_child_ids(db, user)
      .map(id => Link { id, name: access.profile(db, user, id).name }),
  }
}

// The page calls this twice: the first call mails a code, and the second brings it. Without that, a
// stranger could take someone's address, and be given their records by staff who go by it. The
// function that's passed last runs in the transaction that adds the user. It can refuse them or
// save rows.
export mutation join(
  edit session: Session,
  name: UserName,
  email: Text,
  password: Password,
  code: Text?,
) by anyone {
  safe to repeat

  if not anyone_may_join { fail calls.forbidden("You need an invitation to join.") }
  account_mail.check_can_send()
  backend.sign_up_with_code(edit session, email, password, code, database, (draft, user) => {
    draft.state.accounts.insert(user.id, Account(name, user.to_member().name))
  })
}

export mutation sign_in(edit session: Session, email: Text, password: Password) by anyone {
  safe to repeat

  backend.sign_in(edit session, email, password, database)
}

export mutation change_password(
  edit session: Session,
  user: User,
  old_password: Password,
  new_password: Password,
) {
  backend.change_password(edit session, user, old_password, new_password, database, (_, _) => {})
}
