// Sends the letters that are waiting.
import error
import smtp
import server/jobs
import server/mail
import ./letters { Letter }
import ./mail_settings { Mailer }
import ./state { database }

// This runs until the server stops. `account_mail.send_links` logs what's wrong with the settings.
pub fn send_letters() {
  (mailer, site_url) = (mail_settings.mailer(), mail_settings.site_url()) catch _ { return }
  letters.deliver(letter => send(mailer, site_url, letter))
}

// If this fails, it's called again later.
fn send(mailer: Mailer, site_url: Href, letter: Letter) {
  member = database.members().get(letter.account_id) else return
  if member.disabled { return }
  if member.invited { return }  // An earlier release may have left a letter for them.
  wording = letters.wording(database.state(), letter, Clock.now()) else return
  address =
    smtp.Address.parse_international(member.name) else fail jobs.give_up(error.other("bad address"))

  message = smtp.Mail {
    sender: smtp.Mailbox { name: "", address: mailer.sender },
    to: [smtp.Mailbox { name: "", address }],
    subject: wording.subject.words().list().join(" "),  // A header can't have a line break.
    text: "{wording.text}\n\n{site_url}\n",
  }

  with mail.Transport = mailer.relay { jobs.require_sent(mail.try_send("", message)) }
}
