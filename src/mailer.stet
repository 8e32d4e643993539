// Sends the outbox's letters through the mail relay, in the background.
import settings
import smtp
import server/jobs { Queue }
import server/mail
import ./outbox { Deliveries, LetterId }
import ./state { database }

pub unique type Mailer { relay: mail.Relay, sender: smtp.Address }

pub fn from_settings() -> Mailer {
  sender = settings.parsed("MAIL_FROM", text => smtp.Address.parse(text), "an email address")
    else fail settings.invalid("MAIL_FROM", "it isn't set")
  var relay = mail.relay("SMTP")
  if settings.has("SMTP_LOGIN") { relay = relay.with_login_from_env("SMTP_LOGIN") }
  Mailer { relay, sender }
}

pub fn Mailer.run(self) {
  Deliveries {}.run(
    database,
    :one_peer,
    job => @deliver(job),
    (state, _, id, _) => state.outbox.mark_sent(id),
  )
}

fn Mailer.deliver(self, job: jobs.Job<LetterId>) {
  letter = database.state().outbox.letter(job.value) else return
  address = smtp.Address.parse(letter.to) else panic("a plan's addresses were checked")
  email = smtp.Mail {
    sender: smtp.Mailbox { name: "", address: @sender },
    to: [smtp.Mailbox { name: "", address }],
    subject: letter.subject,
    text: letter.text,
  }

  // The key gives every try the same Message-ID, so that a mailbox can hide a second copy.
  jobs.require_sent(mail.try_send_smtp(@relay, job.idempotency_key, email))
}
