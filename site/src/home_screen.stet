// What someone sees first, before and after they sign in.
import icons { Icon }
import router
import ../../src/account { Me }
import ./layout { Shell }
import ./sign_in { SignInForm }

pub view Welcome() {
  <main class="welcome">
    <div class="stack">
      <Icon name={icons.sun} class="sun"/>
      <h1>"One extra day, please."</h1>
      <p>
        "When one family stays home, there's room for another. Ask for an extra day of care, or give up a day that you won't use."
      </p>
      <p class="muted">
        "New here? Create an account with the email address that your center has for you."
      </p>
    </div>
    <SignInForm/>
  </main>
}

fn first_screen(me: Me) -> Href? {
  if me.centers.first() is some(center) { return "/centers/{center.id}/requests" }
  if me.role is :admin { return "/centers" }
  if me.children.first() is some(child) { return "/children/{child.id}" }
  none
}

// Sends each person to where their work is, as soon as they have any.
view Home() at "/" in Shell {
  live me = await Server.account.me()

  task forward {
    restart on @me

    if first_screen(@me) is some(address) { router.replace(address) }
  }

  if first_screen(@me) is none {
    <h1>"Hello, {@me.name}"</h1>
    <p class="empty">
      if @me.role is :director {
        "You don't have a center yet. It will appear here once an admin has appointed you."
      } else {
        "No child is listed under {@me.email} yet. Ask your center's director to add that address, and your child will appear here."
      }
    </p>
  }
}
