// Reads the relay's reply to a try.
part of mailer

// Why the relay didn't take a letter.
type Trouble =
  | bad_letter   // It said that the address or the message is bad.
  | refused      // It gave any other 5xx reply to the recipient or the text.
  | unconfirmed  // It was given the whole text, and neither confirmed nor refused it.
  | put_off      // It's down or busy, or is refusing this service and not just this letter.

// `reason` is for the log, and tells the queue how long to wait.
type Setback { trouble: Trouble, reason: error.Error }

// Returns none if the relay took the letter.
fn setback_in(take sent: mail.SendResult) -> Setback? {
  refusal = refusal_in(sent)
  var trouble: Trouble = if sent is :outcome_unknown(_) { :unconfirmed } else { :put_off }
  var verdict = mail.verdict(sent)
  if verdict is :give_up(e, _) {
    trouble = :bad_letter
    verdict = :retry(e)  // It's the mailer that gives up, and never the queue.
  }

  // Our reading of a 5xx comes before the library's. That gives up at a plain 550 or 552, which may
  // be the relay's own trouble, and only believes that an address is bad at the recipient.
  jobs.require_sent(verdict) catch reason {
    return Setback { trouble: refusal else trouble, reason }
  }

  none
}

// Returns none unless the reply was a 5xx.
fn refusal_in(sent: mail.SendResult) -> Trouble? {
  receipt = match sent {
    :rejected(it) | :retry(it) => it
    :accepted(_) | :partly_accepted(_) | :outcome_unknown(_) => return none
  }

  if receipt.code is not 500..=599 { return none }
  if not is_about_letter(receipt.stage) { return :put_off }
  (subject, detail) = status_code_in(receipt.message) else return :refused
  if says_letter_is_bad(receipt.code, subject, detail) { :bad_letter } else { :refused }
}

// Whether the reply `CODE 5.SUBJECT.DETAIL` says that the address or the message is bad (RFC 3463).
table says_letter_is_bad(code: Int, subject: Int, detail: Int) -> Bool {
  503 or 530              | _ | _                => false  // out of turn, or not signed in
  501 or 550..=553 or 556 | 0 | 0                => true   // 5.0.0 leaves it to the code
  _                       | 1 | 1..=4 or 6 or 10 => true   // the recipient's address
  _                       | 2 | 1..=3            => true   // their mailbox
  _                       | 3 | 4                => true   // the message's size
  _                       | 6 | _                => true   // its content
  _                       | _ | _                => false
}

// The subject and detail of a code of the form 5.x.x that begins a reply's words. One that comes
// later doesn't count, since it may be quoted from another server.
fn status_code_in(words: Str) -> (Int, Int)? {
  code_chars = ascii_set("0123456789.")
  ["5", subject, detail] = words[..words.skip(0, code_chars)].split('.').list() else return none
  (try subject.to_int(), try detail.to_int())
}

// Whether the relay was asked to take the letter for its recipient.
fn was_offered(sent: mail.SendResult) -> Bool {
  match sent {
    :rejected(receipt) | :retry(receipt) => is_about_letter(receipt.stage)
    :accepted(_) | :partly_accepted(_) | :outcome_unknown(_) => true
  }
}

fn is_about_letter(stage: mail.Stage) -> Bool {
  stage is :recipients | :data | :body | :end_of_data
}
