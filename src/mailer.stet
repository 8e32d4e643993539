// Sends the outbox's letters through the mail relay, in the background.
import settings
import smtp
import server/jobs { Queue }
import server/mail
import ./letters { Letter }
import ./outbox { Deliveries, LetterId, Outbox, Outcome }
import ./state { database }

const keep_trying_for = 168h  // a week

// These are SMTP's own time limits. With shorter ones, a slow relay would be cut off at every try.
const relay_limits = mail.Options {}

pub unique type Mailer { relay: mail.Relay, sender: smtp.Address }

pub fn from_settings() -> Mailer {
  sender = settings.parsed("MAIL_FROM", text => smtp.Address.parse(text), "an email address")
    else fail settings.invalid("MAIL_FROM", "it isn't set")
  var relay = mail.relay("SMTP")
  if settings.has("SMTP_LOGIN") { relay = relay.with_login_from_env("SMTP_LOGIN") }
  Mailer { relay, sender }
}

pub fn Mailer.run(self) {
  // `deliver` does the giving up, since a job that the queue gave up would never be settled.
  Deliveries {}.run(
    database,
    :one_peer,
    job => @deliver(job),
    (state, tx, id, outcome) => state.outbox.settle(edit tx, id, outcome),
    jobs.Options { give_up: :not_ever, try_timeout: mail.try_timeout },
  )
}

// Fails if the letter should be tried again.
fn Mailer.deliver(self, job: jobs.Job<LetterId>) -> Outcome {
  // It sends this job's letter, once, to its one farmer, and under the same key at every try.
  claim mail.try_send_smtp.calls.size <= 1
  claim before mail.try_send_smtp(_, key, email, _, _) {
    key == job.idempotency_key
      and any Outbox.get(_, id) returned found {
        id == job.value and found is some(entry) and carries(email, entry.letter)
      }
  }

  // A letter only counts as sent if the relay took it, and is only dropped untried if it's gone.
  claim if succeeds { (result is :sent) == mail.try_send_smtp returned :done(_) }
  claim if succeeds { (result is :canceled) == Outbox.get returned none }
  claim if succeeds and result is :failed { mail.try_send_smtp called }

  entry = database.state().outbox.get(job.value) else return :canceled

  // The key gives every try the same Message-ID, so that a mailbox can hide a second copy.
  verdict = mail.try_send_smtp(@relay, job.idempotency_key, @email_of(entry.letter), relay_limits)
  is_last_try = verdict is :give_up(_, _) or Clock.now() - entry.posted_at >= keep_trying_for
  jobs.require_sent(verdict) catch e {
    if not is_last_try { fail e }
    Log.line("gave up on an email for run {job.value.run_id}: {e}")
    return :failed
  }

  :sent
}

fn Mailer.email_of(self, letter: Letter) -> smtp.Mail {
  address = smtp.Address.parse(letter.to) else panic("a plan's addresses were checked")
  smtp.Mail {
    sender: smtp.Mailbox { name: "", address: @sender },
    to: [smtp.Mailbox { name: "", address }],
    subject: letter.subject,
    text: letter.text,
  }
}

spec fn carries(email: smtp.Mail, letter: Letter) -> Bool {
  email.to is [only]
    and smtp.Address.parse(letter.to) == only.address
    and email.cc.is_empty()
    and email.bcc.is_empty()
    and email.subject == letter.subject
    and email.text == letter.text
}
