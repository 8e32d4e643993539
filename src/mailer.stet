// Sends the outbox's letters through the mail relay, in the background. To learn what a reply leads
// to, find its `Trouble` in mailer_replies.stet, and then see `give_up_or_retry`.
part mailer_replies

import backoff
import codec
import error
import serving
import settings
import sha256
import smtp
import system
import tasks
import server/jobs { Queue }
import server/mail
import server/rules
import ./letters { Letter }
import ./outbox { Deliveries, Delivery, Entry, Outbox, Outcome }
import ./state { database }
import ./store_keys { Farmer }

const keep_trying_for = 168h  // a week
const max_copies = 5

// A refused letter makes way for a newer one at its next try, which has to be within 15 minutes.
const wait_after_refusal = 5m

// These are SMTP's own time limits. With shorter ones, a slow relay would be cut off at every try.
const relay_limits = mail.Options {}

pub unique type Mailer { relay: mail.Relay, sender: smtp.Address }

pub fn from_settings() -> Mailer {
  sender = settings.parsed("MAIL_FROM", text => smtp.Address.parse(text), "an email address")
    else fail settings.invalid("MAIL_FROM", "it isn't set")
  var relay = mail.relay("SMTP")
  if settings.has("SMTP_LOGIN") { relay = relay.with_login_from_env("SMTP_LOGIN") }
  Mailer { relay, sender }
}

// The farmers with a try under way. A correction can't call a try back, and another may give that
// address a newer letter before it ends.
type Busy { farmers: Set<Farmer> = Set() }
shared port Tries = Busy { begin, end }
unique type Try { farmer: Farmer } cleanup Tries.end(farmer)

fn Busy.begin(edit self, farmer: Farmer) -> Try? {
  if @farmers.add(farmer) { Try { farmer } } else { none }
}

fn Busy.end(edit self, farmer: Farmer) { @farmers.swap_remove(farmer) }

pub fn Mailer.run(self) {
  // `deliver` does the giving up, since a job that the queue gave up would never be settled.
  with Tries = Busy {} {
    Deliveries {}.run(
      database,
      :one_peer,
      job => @deliver(job),
      (state, tx, id, outcome) => state.outbox.settle(edit tx, id, outcome),
      jobs.Options { give_up: :not_ever, try_timeout: mail.try_timeout },
    )
  }
}

// Makes one try. Fails if the letter should be tried again.
fn Mailer.deliver(self, job: jobs.Job<Delivery>) -> Outcome {
  // It sends this job's letter, once, to its one farmer, and under the same id at every try.
  claim mail.send.calls.size <= 1
  claim before mail.send(_, email, _) {
    email.message_id == message_id(@sender, job.idempotency_key)
      and any Outbox.get(_, id) returned found {
        id == job.value and found is some(entry) and carries(email, entry.letter)
      }
  }

  // A try is recorded while its job still stands, so a correction can't miss it.
  claim before mail.send(_, _, _) { record_try(job.value) returned true }

  // Only a try that's really made is recorded, and it's taken back if it offered nothing.
  claim after record_try(_) returned true { mail.send called }
  claim after was_offered(_) returned false { take_back_try called }

  // A letter only counts as sent if the relay took it.
  claim if succeeds { (result is :sent) == mail.verdict returned :done(_) }
  claim before mail.verdict(given) {
    any mail.send returned sent { identical(sent, given) }
  }

  // It's only settled without a try if it's gone, or has had its five copies.
  claim if succeeds {
    (result is :canceled) == (Outbox.get returned none or record_try returned false)
  }

  claim if succeeds and result is :failed {
    mail.send called
      or any Outbox.get returned found { found is some(entry) and entry.unconfirmed_copies >= 5 }
  }

  entry = database.state().outbox.get(job.value) else return :canceled
  farmer = entry.farmer(job.value.key())
  _held = Tries.begin(farmer) else fail jobs.again_in(30s)

  // The last copy was counted, but the server stopped before it could save the outcome.
  if entry.unconfirmed_copies >= max_copies { return :failed }

  if not record_try(job.value) { return :canceled }
  sent = mail.send(@relay, @email_of(entry.letter, job.idempotency_key), relay_limits)
  if not was_offered(sent) { take_back_try(farmer) }
  setback = setback_in(sent) else return :sent
  if setback.trouble is :unconfirmed { record_copies(job.value, entry.unconfirmed_copies + 1) }
  give_up_or_retry(job.value, entry, setback)
}

// Decides what a setback leads to. `entry` is as it was before the try. Fails if the letter should
// be tried again.
fn give_up_or_retry(job: Delivery, entry: Entry, setback: Setback) -> Outcome {
  ends_letter = match setback.trouble {
    :bad_letter => true
    :refused => database.state().outbox.has_newer(job)  // One may have been posted during the try.
    :unconfirmed => entry.unconfirmed_copies + 1 >= max_copies
    :put_off => false
  }

  if ends_letter or Clock.now() - entry.posted_at >= keep_trying_for {
    Log.line("gave up on an email for run {job.run_id}: {setback.reason}")
    return :failed
  }

  if setback.trouble is not :refused { fail setback.reason }

  // Failing with the reason would slow the whole queue, so refused letters would make way too late.
  Log.line("an email for run {job.run_id} will be retried: {setback.reason}")
  fail jobs.again_in(wait_after_refusal)
}

// ## Recording tries

// Once this is saved, no correction can put an older letter ahead of this one. Returns false if the
// job has become void since its letter was read.
fn record_try(job: Delivery) -> Bool { change_outbox(outbox => outbox.begin_try(job)) }

// If this can't be saved, the letter still counts as offered, which is the safe side.
fn take_back_try(farmer: Farmer) {
  change_outbox(outbox => outbox.take_back_try(farmer)) catch e {
    (_, run_id, _) = farmer
    Log.line("couldn't record that an email for run {run_id} didn't reach the relay: {e}")
  }
}

// This waits out a full or failing disk, even past the try's time limit, or copies would go
// uncounted for as long as that lasted. It also counts a try whose wait a shutdown has canceled.
fn record_copies(job: Delivery, copies: Int) {
  tasks.uncanceled(
    forever,
    () => backoff.retry(
      () => change_outbox(outbox => outbox.set_unconfirmed_copies(job, copies)),
      should_retry: _ => not serving.is_shutting_down(),
      max_attempts: system.no_limit,
    ),
  )
}

// This works when the store is full, since sending letters is how it gets room again.
fn change_outbox<T: Copy + Owned>(change: fn(edit Outbox) -> T) -> T {
  database.change(rules.no_caller(), (state, tx) => {
    tx.allow_when_full()
    change(edit state.outbox)
  })
}

// ## The email

fn Mailer.email_of(self, letter: Letter, key: Str) -> smtp.Mail {
  address = smtp.Address.parse(letter.to) else panic("a plan's addresses were checked")
  smtp.Mail {
    sender: smtp.Mailbox { name: "", address: @sender },
    to: [smtp.Mailbox { name: "", address }],
    subject: letter.subject,
    text: letter.text,
    message_id: message_id(@sender, key),
  }
}

// Every try has the same id, so that a mailbox can hide a second copy. Keep this formula, since a
// letter that's waiting may have been tried by an earlier release.
fn message_id(sender: smtp.Address, key: Str) -> Text {
  (_, domain) = sender.as_str().cut_last('@')
  hash = sha256.sha256("{sender.as_str()} {key}")
  "{codec.hex(hash[..16])}@{domain else panic("an address has an @")}"
}

spec fn carries(email: smtp.Mail, letter: Letter) -> Bool {
  email.to is [only]
    and smtp.Address.parse(letter.to) == only.address
    and email.cc.is_empty()
    and email.bcc.is_empty()
    and email.subject == letter.subject
    and email.text == letter.text
}
