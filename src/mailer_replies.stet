// Reads the relay's reply to a try.
part of mailer

// Whether the relay was asked to take the letter for its recipient.
fn was_offered(sent: mail.SendResult) -> Bool {
  match sent {
    :rejected(receipt) | :retry(receipt) => is_about_letter(receipt.stage)
    :accepted(_) | :partly_accepted(_) | :outcome_unknown(_) => true
  }
}

fn is_about_letter(stage: mail.Stage) -> Bool {
  stage is :recipients | :data | :body | :end_of_data
}

// What a 5xx reply was to. The sender stands for all that comes before the recipient, where a
// refusal is of this service and says nothing about one letter. A refusal of the letter is `final`
// if it says that the address or the message is bad.
type Refusal = of_sender | of_letter | final

fn refusal_in(sent: mail.SendResult) -> Refusal? {
  receipt = match sent {
    :rejected(it) | :retry(it) => it
    :accepted(_) | :partly_accepted(_) | :outcome_unknown(_) => return none
  }

  if receipt.code is not 500..=599 { return none }
  if not is_about_letter(receipt.stage) { return :of_sender }
  (subject, detail) = status_code_in(receipt.message) else return :of_letter
  if is_final(receipt.code, subject, detail) { :final } else { :of_letter }
}

// Whether the reply `CODE 5.SUBJECT.DETAIL` says that the address or the message is bad (RFC 3463).
table is_final(code: Int, subject: Int, detail: Int) -> Bool {
  503 or 530              | _ | _                => false  // out of turn, or not signed in
  501 or 550..=553 or 556 | 0 | 0                => true   // 5.0.0 leaves it to the code
  _                       | 1 | 1..=4 or 6 or 10 => true   // the recipient's address
  _                       | 2 | 1..=3            => true   // their mailbox
  _                       | 3 | 4                => true   // the message's size
  _                       | 6 | _                => true   // its content
  _                       | _ | _                => false
}

// The subject and detail of a code of the form 5.x.x that begins a reply's words. One that comes
// later doesn't count, since it may be quoted from another server.
fn status_code_in(words: Str) -> (Int, Int)? {
  code_chars = ascii_set("0123456789.")
  ["5", subject, detail] = words[..words.skip(0, code_chars)].split('.').list() else return none
  (try subject.to_int(), try detail.to_int())
}
