.welcome {
  display: grid;
  grid-template-columns: repeat(auto-fit, minmax(min(100%, 20rem), 27rem));
  place-content: center;
  align-items: center;
  gap: 2rem 4rem;
  min-height: 100dvh;
  padding: 1.5rem;
  background:
    radial-gradient(50rem 32rem at 12% 0, color-mix(in oklab, var(--sun) 28%, transparent), transparent),
    radial-gradient(50rem 32rem at 95% 100%, color-mix(in oklab, var(--primary) 16%, transparent), transparent);
}
.welcome h1 { font-size: clamp(2.2rem, 6vw, 3.4rem); line-height: 1.05 }
.welcome p { font-size: 1.1rem }
.sun { width: 3.5rem; height: 3.5rem; color: var(--sun) }
