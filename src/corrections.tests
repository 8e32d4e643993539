// The tests whose titles have numbers are the ticket's cases. All dates are in March 2027.
import server/scenarios { TestClient, anonymous, checkpoint, kill, set_peer, start }
import ./plan { Farm }
import ./scenes { autumn_farms, contractor, new_emails, plan_run, with_server }

with scenarios

// Autumn, with these addresses at example.com.
fn plan_with(client: TestClient, names: [Str] = ["glen", "hil", "isle"]) -> Text {
  farms = autumn_farms()
  plan_run(client, List.filled_by(3, at => Farm { ..farms[at], email: "{names[at]}@example.com" }))
}

fn try_correcting(client: TestClient, path: Str, number: Int, name: Str) -> scenarios.Reply {
  body = json.object().put("email", "{name}@example.com").finish()
  client.put("{path}/farms/{number}/email", body)
}

fn correct_farm(client: TestClient, path: Str, number: Int, name: Str) -> Board {
  reply = try_correcting(client, path, number, name)
  expect reply.status() == 200
  json.decode<Board>(reply.body)
}

fn rain_at(client: TestClient, path: Str, date: Int, farms: List<Int>) {
  body = json.object().put("date", "2027-03-{date.zero_pad(2)}").put("farms", farms).finish()
  expect client.post("{path}/rain", body).status() == 201
}

// Each email in the outbox, as in "hill 2 waiting".
fn unsent(client: TestClient, path: Str) -> List<Text> {
  reply = client.get("{path}/outbox")
  lines = scenes.outbox_of(reply)
  List.filled_by(lines.size, at => {
    "{reply.text_at("emails.{at}.to").trim_suffix("@example.com")} {lines[at]}"
  })
}

test "1. caught early" {
  with_server(() => {
    var ann = contractor("ann"), since = checkpoint()
    path = plan_with(ann)
    shown = correct_farm(ann, path, 2, "hill")
    expect shown.revision == 1 and shown.farms[1].email == "hill@example.com"
    expect new_emails(edit since).is_empty()

    start_of_rain = checkpoint()
    rain_at(ann, path, 4, [2])
    expect new_emails(edit since) == ["hill: 3 to 4, now 3 to 6", "isle: 4, now 6"]
    expect start_of_rain.outgoing_calls("MAIL").size == 2
  })
}

test "4. the neighbor's address" {
  with_server(() => {
    ann = contractor("ann")
    path = plan_with(ann, ["glen", "hil", "GLEN"])
    set_peer("smtp", :down)
    expect ann.post("{path}/rain", `{"date":"2027-03-01"}`).status() == 201
    waiting = ann.get("{path}/outbox")
    expect unsent(ann, path) == ["glen 1 waiting", "hil 1 waiting"]
    expect ["Glen", "Isle"].all(name => waiting.text_at("emails.0.text").contains(name))

    _ = correct_farm(ann, path, 3, "isle")
    expect ann.get("{path}/outbox").body == waiting.body
    rain_at(ann, path, 6, [3])
    expect unsent(ann, path) == ["glen 1 waiting", "hil 1 waiting", "isle 3 waiting"]
    expect ann.get("{path}/outbox")
      .text_at("emails.2.text")
      .contains("Old dates: Sat 6 Mar 2027\nNew dates: Mon 8 Mar 2027")
  })
}

test "5. nothing else changes" {
  with_server(() => {
    var ann = contractor("ann"), since = checkpoint()
    (path, second) = (plan_with(ann), plan_with(ann))
    counted = ann.post("{path}/counts", `{"date":"2027-03-03","farms":[{"number":2,"sheep":1200}]}`)
    link = ann.post("{path}/gang-link", "").text_at("path")
    (sheet, other_board) = (anonymous().get(link).body, ann.get(second).body)

    var expected = json.decode<Board>(counted.body)
    expected.revision = 2
    expected.farms[1].email = "hill@example.com"
    expect correct_farm(ann, path, 2, "hill") == expected
    expect anonymous().get(link).body == sheet
    expect ann.get(second).body == other_board and other_board.contains("hil@example.com")

    expect ann.delete("{path}/counts/2027-03-03").status() == 200
    expect new_emails(edit since) == ["hill: 3, now 3 to 4"]
    kill()
    start([])
    expect ann.get(path).text_at("farms.1.email") == "hill@example.com"
  })
}

test "6. refusals" {
  with_server(() => {
    ann = contractor("ann")
    path = plan_with(ann)
    for body in [`{"email":"hill"}`, `{}`, `{"email":null}`, `{"email":"hïll@example.com"}`] {
      refused = ann.put("{path}/farms/2/email", body)
      expect refused.status() == 400 and refused.contains("email")
    }

    for number in [0, 4, -1, Int.min_value(), Int.max_value()] {
      refused = try_correcting(ann, path, number, "hill")
      expect refused.status() == 404 and refused.contains("no farm with that number")
    }

    expect ann.put("{path}/farms/2/email", `{"email":"a@example.com","flock":1}`).status() == 400
    expect try_correcting(ann, "/runs/missing", 2, "hill").status() == 404
    expect try_correcting(contractor("bo"), path, 2, "hill").status() == 404
    expect try_correcting(anonymous(), path, 2, "hill").status() == 401
    shown = ann.get(path)
    expect shown.int_at("revision") == 0 and shown.text_at("farms.1.email") == "hil@example.com"
  })
}

test "a correction is done once for each idempotency key, and an open board hears" {
  with_server(() => {
    ann = contractor("ann")
    path = plan_with(ann)
    live = ann.stream("{path}/events")
    expect live.next(2s).contains("changed")

    retrying = ann.with_header("idempotency-key", "a")
    for _ in 0..2 { expect correct_farm(retrying, path, 2, "hill").revision == 1 }
    expect live.next(2s).contains("changed")

    // The same address still counts as a change.
    expect correct_farm(ann, path, 2, "hill").revision == 2
    expect live.next(2s).contains("changed")
  })
}
