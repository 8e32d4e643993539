// Helpers for the tests that run the real server on a simulated network, disk and clock.
import json
import server/access_test
import server/scenarios {
  Checkpoint, Reply, TestClient, as_user, checkpoint, last_as_reply, mail_relay_address, wait,
}
import ./main
import ./plan { Farm }
import ./relay
import ./samples { autumn_farms, farm }

fn token_of(name: Str) -> Text { "a-long-token-for-{name}" }

fn contractors() -> Text {
  names = ["ann", "bo", access_test.names[0], access_test.names[1]]
  "CONTRACTORS={names.map(name => "{name}:{token_of(name)}").join(",")}"
}

pub fn with_server(scene: fn()) {
  address = mail_relay_address("smtp")
  scenarios.run(
    main.main,
    settings: [contractors(), "SMTP={address}", "MAIL_FROM=gang@example.com"],
    scene,
  )
}

// The same, but email goes to the relay in relay.tests.
pub fn with_faulty_relay(scene: fn()) {
  scenarios.run(
    main.main,
    settings: [contractors(), relay.address, relay.login, "MAIL_FROM=gang@example.com"],
    beside: relay.serve,
    scene,
  )
}

pub fn contractor(name: Str) -> TestClient {
  as_user(name).with_header("authorization", "Bearer {token_of(name)}")
}

pub fn plan_json(farms: List<Farm>, name: Str = "Autumn") -> Text {
  json.object().put("name", name).put("start", "2027-03-01").put("farms", farms).finish()
}

// Plans a run that starts on Monday 2027-03-01, and returns its path.
pub fn plan_run(client: TestClient, farms: List<Farm> = autumn_farms()) -> Text {
  "/runs/{client.post("/runs", plan_json(farms)).text_at("id")}"
}

// Each farm's start and finish on a board, as in "03-01..03-02".
pub fn dates_on(board: Reply) -> List<Text> {
  List.filled_by(board.int_at("farms.size"), at => {
    "{board.text_at("farms.{at}.start")}..{board.text_at("farms.{at}.finish")}".replace("2027-", "")
  })
}

// A run of Glen alone, which each call of `enter_rain` moves.
pub fn plan_glen(client: TestClient) -> Text { plan_run(client, [farm("Glen", 100)]) }

// Enters the rain that makes this update: March 1 for update 1, March 3 for update 2, and so on.
pub fn enter_rain(client: TestClient, path: Str, update: Int) {
  date = "2027-03-{(2 * update - 1).zero_pad(2)}"
  expect client.post("{path}/rain", json.object().put("date", date).finish()).status() == 201
}

// The emails that reached NAME@example.com, oldest first.
pub fn inbox(since: Checkpoint, name: Str) -> List<Reply> {
  since.outgoing_calls("MAIL {name}@example.com").map(call => last_as_reply([call]))
}

// Reads "Mon 1 Mar 2027 to Tue 2 Mar 2027" as "1 to 2".
fn days_in(line: Str) -> Text {
  line.words().filter(word => word == "to" or word.to_int() is some(1..=31)).join(" ")
}

fn dates_after(label: Str, email: Reply) -> Text {
  days_in(email.body.lines().first_where(each => each.starts_with(label)) else panic("no dates"))
}

// Each farm that an email tells of, as in "Glen 1 to 2, now 1 to 3".
pub fn moves_in(text: Str) -> List<Text> {
  lines = text.lines()
  var moves = List<Text>()
  for at, line in lines {
    if line.starts_with("Old dates") {
      moves.push("{lines[at - 1]} {days_in(line)}, now {days_in(lines[at + 1])}")
    }
  }

  moves
}

// The emails that were sent since this was last called, as in "glen: 1 to 2, now 1 to 3".
pub fn new_emails(edit since: Checkpoint, opening: Str = "") -> List<Text> {
  wait(1m)
  var sent = List<Text>()
  for name in ["glen", "hill", "isle"] {
    for email in inbox(since, name) {
      expect email.contains(opening)
      sent.push("{name}: {dates_after("Old dates", email)}, now {dates_after("New dates", email)}")
    }
  }

  since = checkpoint()
  sent
}

pub fn updates_in(emails: [Reply]) -> List<Text> {
  emails.map(email => email.header("subject").trim_prefix("New shearing dates: Autumn, update "))
}

// Each email in an outbox, as in "2 waiting".
pub fn outbox_of(reply: Reply) -> List<Text> {
  List.filled_by(reply.int_at("emails.size"), at => {
    subject = reply.text_at("emails.{at}.subject")
    "{subject.trim_prefix("New shearing dates: Autumn, update ")} {reply.text_at("emails.{at}.status")}"
  })
}
