// Mail to a child's parents. It leaves out the child's name, and links to their calendar instead.
import error
import smtp
import server/jobs
import server/mail
import ./mail_settings
import ./records { Child }
import ./state { State }

// An address with no account gets no mail, since it may have been mistyped.
pub fn addresses(db: State, child: Child) -> List<Text> {
  var found = List<Text>()
  for address in child.emails() {
    if db.has_account(address) and not found.has(address) { found.push(address) }
  }

  found
}

// Call this in a job's handler. The link follows `text`, on a line of its own.
pub fn send(child_id: Str, to: Str, subject: Str, text: Str) {
  address = smtp.Address.parse(to) else fail jobs.give_up(error.other("bad address"))
  mailer = mail_settings.mailer()
  link: Href = "{mail_settings.site_url()}/children/{child_id}"
  message = smtp.Mail {
    sender: smtp.Mailbox { name: "", address: mailer.sender },
    to: [smtp.Mailbox { name: "", address }],
    subject,
    text: "{text}\n{link}\n",
  }

  with mail.Transport = mailer.relay { jobs.require_sent(mail.try_send("", message)) }
}
