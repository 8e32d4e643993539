// A mail relay that can go wrong at any step. The one from `mail_relay_address` can't refuse a
// greeting, a sign-in or a sender, give a code such as 5.1.1, or treat one email differently from
// another.
import net
import streams
import tasks
import ./emails { moves_in, update_in }

// The server's settings for this relay.
pub const address = "SMTP=127.0.0.1:2525"
pub const login = "SMTP_LOGIN=gang:a-relay-password@127.0.0.1"

// What the relay replies to. `data` is the command that comes before the text.
pub type Step = greeting | sign_in | sender | recipient | data | text

pub type Answer = reply(Text) | late_reply(Duration, Text) | hang_up | silence

// If `subject` isn't empty, the fault is only for an email whose subject ends with it. If `to`
// isn't, it's only for an email to that address, from the step where that's given. The relay takes
// `pause` over each of its replies.
pub data Fault {
  step: Step,
  answer: Answer,
  subject: Text = "",
  to: Text = "",
  pause: Duration = 0s,
}

// This refuses nothing and takes nothing, so it keeps every email where it is.
pub const outage = Fault { step: :greeting, answer: :hang_up }

// This fails every email at once.
pub const bad_address = Fault { step: :recipient, answer: :reply("550 5.1.1 no such user") }

// This fails just the emails to NAME@example.com.
pub fn bounce(name: Str) -> Fault { Fault { ..bad_address, to: "{name}@example.com" } }

// An email whose whole text the relay was given.
pub data Copy {
  to: Text = "",
  subject: Text = "",
  message_id: Text = "",
  text: Text = "",
  is_taken: Bool = false,
}

// Each connection meets the first of `next_faults`, or `fault` once they've run out. With
// `pipelines`, the server may send its next commands before it hears that one was refused.
pub shared type FakeRelay {
  pub fault: Fault? = none,
  pub next_faults: List<Fault?> = [],
  pub pipelines: Bool = false,
  pub copies: List<Copy> = [],
}

pub port Relay {
  begin() -> Fault?
  allows_pipelining() -> Bool
  record(take email: Copy)
}

pub FakeRelay is Relay {
  fn begin(edit self) -> Fault? {
    if @next_faults.is_empty() { @fault } else { @next_faults.remove(0) }
  }

  fn allows_pipelining(self) -> Bool { @pipelines }

  fn record(edit self, take email: Copy) { @copies.push(email) }
}

// Whom it's to at example.com, and its update, as in "hill 2".
pub fn Copy.label(self) -> Text { "{@to.trim_suffix("@example.com")} {update_in(@subject)}" }

// The emails that the relay has taken. This list and those below have the oldest first.
fn FakeRelay.taken(self) -> List<Copy> { @copies.filter(email => email.is_taken) }

pub fn FakeRelay.labels_taken(self) -> List<Text> { @taken().map(email => email.label()) }

pub fn FakeRelay.updates_taken(self) -> List<Int> {
  @taken().map(email => update_in(email.subject))
}

// These include the copies that it refused or never confirmed.
pub fn FakeRelay.updates_given(self) -> List<Int> { @copies.map(email => update_in(email.subject)) }

// What it has taken for NAME@example.com, as in "2: Hill 3 to 4, now 3 to 6".
pub fn FakeRelay.heard_by(self, name: Str) -> List<Text> {
  @taken().filter(email => email.to == "{name}@example.com").map(email => {
    "{update_in(email.subject)}: {moves_in(email.text).join("; ")}"
  })
}

// Pass this to `scenarios.run` as `beside`.
pub fn serve() {
  listener = net.listen("127.0.0.1", 2525) catch e { panic("the relay can't listen: {e}") }
  tasks.workers(() => listener.next_client(), client => talk_to(client) catch _ {})
}

fn talk_to(client: net.Conn) {
  var fault = Relay.begin(), to = ""
  var lines = streams.LineReader.new_fail_fast(1_000)
  var answer = answer_to(:greeting, fault, "220 hello")
  extensions = if Relay.allows_pipelining() { "250-PIPELINING\r\n" } else { "" }
  loop {
    if fault is some(it) and it.pause > 0s { _ = tasks.sleep(it.pause) }
    match answer {
      :reply(reply) => client.add("{reply}\r\n")
      :late_reply(pause, reply) => {
        _ = tasks.sleep(pause)
        client.add("{reply}\r\n")
      }
      :hang_up => return
      :silence => {}
    }

    if answer == :reply("354 go on") {
      var email = read_email(client, edit lines) else return
      is_its_fault = email.subject.ends_with(fault?.subject else "")
      answer = answer_to(:text, if is_its_fault { fault } else { none }, "250 queued")
      email.to = to
      email.is_taken = answer == :reply("250 queued")
      Relay.record(email)
      continue
    }

    if not client.next_line(edit lines) { return }
    command = lines.line().utf8_lossy()
    if command.strip_prefix("RCPT TO:<") is some(rest) {
      to = rest.cut('>').0
      if fault is some(it) and it.to != "" and it.to != to { fault = none }
    }

    answer = match command.first_bytes(4) {
      "EHLO" => :reply("250-relay\r\n{extensions}250-STARTTLS\r\n250 AUTH PLAIN")
      "STAR" => :reply("220 begin TLS")
      "AUTH" => answer_to(:sign_in, fault, "235 signed in")
      "MAIL" => answer_to(:sender, fault, "250 sender ok")
      "RCPT" if fault?.step == :sender => :reply("503 5.5.1 no sender")
      "RCPT" => answer_to(:recipient, fault, "250 recipient ok")
      "DATA" if fault?.step is some(:sender | :recipient) => :reply("554 5.5.1 no recipients")
      "DATA" => answer_to(:data, fault, "354 go on")
      else => :hang_up
    }
  }
}

fn answer_to(step: Step, fault: Fault?, usual: Str) -> Answer {
  if fault is some(it) and it.step == step { it.answer } else { :reply(usual) }
}

// Returns none if the connection ends before the text does.
fn read_email(client: net.Conn, edit lines: streams.LineReader) -> Copy? {
  var email = Copy {}
  while client.next_line(edit lines) {
    line = lines.line().utf8_lossy()
    if line == "." { return email }
    if line.strip_prefix("Subject: ") is some(subject) { email.subject = subject }
    if line.strip_prefix("Message-ID: ") is some(id) { email.message_id = id }
    email.text.add("{line}\n")
  }

  none
}
