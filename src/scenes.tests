// Helpers for the tests that run the real server on a simulated network, disk and clock.
import json
import time
import server/access_test
import server/scenarios {
  Checkpoint, Reply, TestClient, as_user, checkpoint, last_as_reply, mail_relay_address, wait,
}
import ./board { Board }
import ./emails { moves_in, update_in }
import ./main
import ./plan { Farm }
import ./relay
import ./samples { autumn_farms, farm, march }

fn token_of(name: Str) -> Text { "a-long-token-for-{name}" }

fn contractors() -> Text {
  names = ["ann", "bo", access_test.names[0], access_test.names[1]]
  "CONTRACTORS={names.map(name => "{name}:{token_of(name)}").join(",")}"
}

pub fn with_server(scene: fn()) {
  address = mail_relay_address("smtp")
  scenarios.run(
    main.main,
    settings: [contractors(), "SMTP={address}", "MAIL_FROM=gang@example.com"],
    scene,
  )
}

// The same, but email goes to the relay in relay.tests.
pub fn with_faulty_relay(scene: fn()) {
  scenarios.run(
    main.main,
    settings: [contractors(), relay.address, relay.login, "MAIL_FROM=gang@example.com"],
    beside: relay.serve,
    scene,
  )
}

pub fn contractor(name: Str) -> TestClient {
  as_user(name).with_header("authorization", "Bearer {token_of(name)}")
}

pub fn plan_json(farms: List<Farm>, name: Str = "Autumn") -> Text {
  json.object().put("name", name).put("start", "2027-03-01").put("farms", farms).finish()
}

// Plans a run that starts on Monday 2027-03-01, and returns its path.
pub fn plan_run(client: TestClient, farms: List<Farm> = autumn_farms()) -> Text {
  "/runs/{client.post("/runs", plan_json(farms)).text_at("id")}"
}

// Each farm's start and finish on a board, as in "1 to 2", or "4" for a single day.
pub fn dates_on(board: Reply) -> List<Text> {
  List.filled_by(board.int_at("farms.size"), at => {
    var dates = ["start", "finish"].map(field => board.text_at("farms.{at}.{field}"))
    dates.dedup()
    dates.map(date => Text(date.trim_prefix("2027-03-").trim_prefix("0"))).join(" to ")
  })
}

// A run of Glen alone, for one day. Rain on March 1 moves it, then rain on the 3rd, and so on.
pub fn plan_glen(client: TestClient) -> Text { plan_run(client, [farm("Glen", 100)]) }

// Autumn, with these addresses at example.com.
pub fn plan_with(client: TestClient, names: [Str] = ["glen", "hil", "isle"]) -> Text {
  farms = autumn_farms()
  plan_run(client, List.filled_by(3, at => Farm { ..farms[at], email: "{names[at]}@example.com" }))
}

// Reports rain on this day of March, at the farms with these numbers or else at all of them.
pub fn try_rain(client: TestClient, path: Str, date: Int, farms: List<Int>? = none) -> Reply {
  report = json.object().put("date", time.Date.from_day_number(march(date)))
  body = if farms is some(numbers) { report.put("farms", numbers) } else { report }
  client.post("{path}/rain", body.finish())
}

// The same, for a report that has to be taken.
pub fn enter_rain(client: TestClient, path: Str, date: Int, farms: List<Int>? = none) {
  expect try_rain(client, path, date, farms).status() == 201
}

// Corrects a farm's address to NAME@example.com.
pub fn try_correcting(client: TestClient, path: Str, number: Int, name: Str) -> Reply {
  body = json.object().put("email", "{name}@example.com").finish()
  client.put("{path}/farms/{number}/email", body)
}

// The same, for a correction that has to be taken.
pub fn correct_farm(client: TestClient, path: Str, number: Int, name: Str) -> Board {
  reply = try_correcting(client, path, number, name)
  expect reply.status() == 200
  json.decode<Board>(reply.body)
}

// The emails that reached NAME@example.com, oldest first.
pub fn inbox(since: Checkpoint, name: Str) -> List<Reply> {
  since.outgoing_calls("MAIL {name}@example.com").map(call => last_as_reply([call]))
}

// What Autumn's farmers have been told since this was last called, as `moves_in` gives it. Each
// email has to be about its own farmer's farm alone.
pub fn new_emails(edit since: Checkpoint, opening: Str = "") -> List<Text> {
  wait(1m)
  var told = List<Text>()
  for name in ["Glen", "Hill", "Isle"] {
    for email in inbox(since, name.lower_ascii()) {
      moves = moves_in(email.body)
      expect email.contains(opening) and moves.size == 1 and moves[0].starts_with(name)
      told.append(moves)
    }
  }

  since = checkpoint()
  told
}

pub fn updates_in(received: [Reply]) -> List<Int> {
  received.map(email => update_in(email.header("subject")))
}

// Each email in an outbox, as in "2 waiting".
pub fn outbox_of(reply: Reply) -> List<Text> {
  List.filled_by(reply.int_at("emails.size"), at => {
    "{update_in(reply.text_at("emails.{at}.subject"))} {reply.text_at("emails.{at}.status")}"
  })
}

// The same with whom each is to, as in "hill 2 waiting".
pub fn unsent(client: TestClient, path: Str, cursor: Str = "") -> List<Text> {
  reply = client.get("{path}/outbox?from={cursor}")
  lines = outbox_of(reply)
  List.filled_by(lines.size, at => {
    "{reply.text_at("emails.{at}.to").trim_suffix("@example.com")} {lines[at]}"
  })
}
