// Entering and withdrawing counts. All dates are in March 2027.
import tasks
import server/scenarios { TestClient, anonymous, checkpoint, kill, power_loss, set_peer, start }
import ./scenes { contractor, enter_rain, new_emails, plan_run, try_rain, with_server }

with scenarios

fn shore(number: Int, sheep: Int, left: Int? = none) -> Text {
  line = json.object().put("number", number).put("sheep", sheep)
  if left is some(given) { line.put("left", given).finish() } else { line.finish() }
}

fn count_json(date: Int, farms: [Text]) -> Text {
  "\{\"date\":\"2027-03-{date.zero_pad(2)}\",\"farms\":[{farms.join(",")}]}"
}

fn enter_count(client: TestClient, path: Str, date: Int, farms: [Text]) -> Board {
  reply = client.post("{path}/counts", count_json(date, farms))
  expect reply.status() == 201
  json.decode<Board>(reply.body)
}

fn withdraw_count(client: TestClient, path: Str, date: Int) -> Board {
  reply = client.delete("{path}/counts/2027-03-{date.zero_pad(2)}")
  expect reply.status() == 200
  json.decode<Board>(reply.body)
}

fn board_at(client: TestClient, path: Str) -> Board { json.decode<Board>(client.get(path).body) }

// Each farm's days, as in "1: 650 counted, 2: 800". A day is planned unless it's marked.
fn Board.days(self) -> List<Text> {
  @farms.map(line => {
    days = line.days.map(day => "{day.date.day}: {day.sheep} {day.status}".replace(" planned", ""))
    days.join(", ")
  })
}

test "a slow day puts the run back, and a fast one brings it forward again" {
  with_server(() => {
    var ann = contractor("ann"), since = checkpoint()
    path = plan_run(ann)
    slow = enter_count(ann, path, 1, [shore(1, 650)])
    expect slow.revision == 1
    expect slow.days() == ["1: 650 counted, 2: 800, 3: 150", "3: 650, 4: 550", "4: 250, 5: 150"]
    expect ann.get(path).json_at("counts")
      == `[{"date":"2027-03-01","farms":[{"number":1,"sheep":650,"left":950}]}]`
    expect new_emails(edit since, "The gang's count for Mon 1 Mar 2027 has moved your shearing.")
      == ["Glen 1 to 2, now 1 to 3", "Isle 4, now 4 to 5"]

    expect enter_count(ann, path, 2, [shore(1, 950)]).days()
      == ["1: 650 counted, 2: 950 counted", "3: 800, 4: 400", "4: 400"]
    expect new_emails(edit since) == ["Isle 4 to 5, now 4"]
  })
}

test "a short flock brings later farms forward, on the board and on the gang's sheet" {
  with_server(() => {
    var ann = contractor("ann"), since = checkpoint()
    path = plan_run(ann)
    link = ann.post("{path}/gang-link", "").text_at("path")
    _ = enter_count(ann, path, 1, [shore(1, 1_000)])
    expect new_emails(edit since) == ["Hill 3 to 4, now 2 to 4"]

    short = enter_count(ann, path, 2, [shore(1, 500, left: 0), shore(2, 1_200)])
    expect short.farms[0].flock == 1_500 and short.days()[2] == "3: 400"
    expect new_emails(edit since) == ["Isle 4, now 3"]

    sheet = ann.get("{path}/sheet").body
    expect sheet.trim_prefix("\u{feff}").lines() == [
      "Date,Number,Farm,Sheep,Flock,Start,Finish,Status",
      "2027-03-01,1,Glen,1000,1500,2027-03-01,2027-03-02,counted",
      "2027-03-02,1,Glen,500,1500,2027-03-01,2027-03-02,counted",
      "2027-03-02,2,Hill,1200,1200,2027-03-02,2027-03-02,counted",
      "2027-03-03,3,Isle,400,400,2027-03-03,2027-03-03,planned",
    ]
    expect anonymous().get(link).body == sheet

    kill()
    start([])
    expect anonymous().get(link).body == sheet
  })
}

test "a count stands on a wet day, and the next day is lost, whichever was entered first" {
  is_rain_first = each(true, false)
  with_server(() => {
    var ann = contractor("ann"), since = checkpoint()
    path = plan_run(ann)
    if is_rain_first {
      enter_rain(ann, path, 1, [1])
      expect board_at(ann, path).days()[0] == "3: 800, 4: 800"
      _ = new_emails(edit since)
      _ = enter_count(ann, path, 1, [shore(1, 800)])
      expect new_emails(edit since)
        == ["Glen 3 to 4, now 1 to 3", "Hill 5 to 6, now 4 to 5", "Isle 6, now 5"]
    } else {
      _ = enter_count(ann, path, 1, [shore(1, 800)])
      expect new_emails(edit since).is_empty()
      enter_rain(ann, path, 1, [1])
    }

    wet = board_at(ann, path)
    expect wet.days() == ["1: 800 counted, 3: 800", "4: 800, 5: 400", "5: 400"]
    _ = ann.delete("{path}/rain/{wet.rain[0].id}")
    expect board_at(ann, path).days() == ["1: 800 counted, 2: 800", "3: 800, 4: 400", "4: 400"]
  })
}

test "late rain moves no closed day, until the count that closed it is withdrawn" {
  with_server(() => {
    var ann = contractor("ann"), since = checkpoint()
    path = plan_run(ann)
    glen = "1: 800 assumed, 2: 800 assumed"
    idle = enter_count(ann, path, 3, [])
    expect idle.days() == [glen, "4: 800, 5: 400", "5: 400"]
    expect new_emails(edit since) == ["Hill 3 to 4, now 4 to 5", "Isle 4, now 5"]

    enter_rain(ann, path, 1)
    expect board_at(ann, path).farms == idle.farms and new_emails(edit since).is_empty()

    expect enter_count(ann, path, 3, [shore(2, 800)]).days()
      == [glen, "3: 800 counted, 4: 400", "4: 400"]
    expect new_emails(edit since) == ["Hill 4 to 5, now 3 to 4", "Isle 5, now 4"]

    reopened = withdraw_count(ann, path, 3)
    expect reopened.revision == 4 and reopened.counts.is_empty()
    expect reopened.days() == ["3: 800, 4: 800", "5: 800, 6: 400", "6: 400"]
    opening = "The gang's count for Wed 3 Mar 2027 was withdrawn, which has moved your shearing."
    expect new_emails(edit since, opening)
      == ["Glen 1 to 2, now 3 to 4", "Hill 3 to 4, now 5 to 6", "Isle 4, now 6"]
  })
}

test "a flock grows to fit a count's sheep left, until that count is replaced or withdrawn" {
  with_server(() => {
    var ann = contractor("ann"), since = checkpoint()
    path = plan_run(ann)
    first_planned = board_at(ann, path)
    more = enter_count(ann, path, 2, [shore(1, 800, left: 900)])
    expect more.farms[0].flock == 2_500
    expect more.days()
      == ["1: 800 assumed, 2: 800 counted, 3: 800, 4: 100", "4: 700, 5: 500", "5: 300, 6: 100"]
    _ = new_emails(edit since)

    fewer = enter_count(ann, path, 2, [shore(1, 800, left: 100)])
    expect fewer.revision == 2 and fewer.counts.size == 1 and fewer.farms[0].flock == 1_700
    expect new_emails(edit since)
      == ["Glen 1 to 4, now 1 to 3", "Hill 4 to 5, now 3 to 4", "Isle 5 to 6, now 4 to 5"]

    expect withdraw_count(ann, path, 2).farms == first_planned.farms
  })
}

test "refused counts say why, and change nothing" {
  with_server(() => {
    var ann = contractor("ann"), since = checkpoint()
    path = plan_run(ann)
    good = count_json(1, [shore(1, 800)])
    for (bad, status, why) in [
      (count_json(1, [shore(2, 100)]), 409, "out of turn"),
      (count_json(1, [shore(1, 1_600), shore(3, 100)]), 409, "out of turn"),
      (count_json(1, [shore(1, 1_600), shore(1, 100, left: 0)]), 409, "out of turn"),
      (count_json(1, [shore(2, 100), shore(1, 1_600)]), 409, "out of turn"),
      (count_json(1, [shore(1, 800), shore(2, 100)]), 409, "800 sheep left"),
      (count_json(1, [shore(1, 1_601)]), 409, "only 1600 sheep left"),
      (count_json(1, [shore(1, 800, left: 900_000)]), 409, "over 1,000 days"),
      (count_json(1, [shore(1, 800, left: 1_000_000)]), 409, "over 1,000,000 sheep"),
      (count_json(1, [shore(4, 100)]), 400, "farms"),
      (count_json(1, [shore(2, 100), shore(0, 100)]), 400, "farms"),
      (count_json(1, [shore(Int.min_value(), 100)]), 400, "farms"),
      (count_json(1, [shore(1, 0)]), 400, "farms[0].sheep"),
      (count_json(1, [shore(1, 1_000_001, left: 0)]), 400, "farms[0].sheep"),
      (count_json(1, [shore(1, 800, left: -1)]), 400, "farms[0].left"),
      (count_json(1, [shore(1, 800, left: 1_000_001)]), 400, "farms[0].left"),
      (good.replace("800", `800,"left":null`), 400, "farms[0].left"),
      (`{"date":"2027-03-01"}`, 400, "farms"),
      (`{"date":"2027-03-01","farms":null}`, 400, "farms"),
      (good.replace("03-01", "02-28"), 400, "before the run's start"),
    ] {
      reply = ann.post("{path}/counts", bad)
      expect reply.status() == status and reply.contains(why)
    }

    expect contractor("bo").post("{path}/counts", good).status() == 404
    expect anonymous().post("{path}/counts", good).status() == 401
    expect board_at(ann, path).revision == 0 and new_emails(edit since).is_empty()
  })
}

test "only the latest count can change" {
  with_server(() => {
    var ann = contractor("ann"), since = checkpoint()
    path = plan_run(ann)
    for date in [1, 2] { _ = enter_count(ann, path, date, [shore(1, 800)]) }
    expect new_emails(edit since).is_empty()

    expect ann.post("{path}/counts", count_json(1, [shore(1, 800)])).status() == 409
    expect ann.post("{path}/counts", count_json(1, [shore(4, 800)])).status() == 400
    expect ann.delete("{path}/counts/2027-03-01").status() == 409
    expect ann.delete("{path}/counts/2027-03-03").contains("no count for that date")
    for date in ["2027-03-03", "2027-02-30", "9999-01-01", "latest"] {
      expect ann.delete("{path}/counts/{date}").status() == 404
    }

    expect ann.post("{path}/counts", count_json(3, [shore(1, 10, left: 0)])).status() == 409
    expect contractor("bo").delete("{path}/counts/2027-03-02").status() == 404
    expect anonymous().delete("{path}/counts/2027-03-02").status() == 401

    _ = withdraw_count(ann, path, 2)
    expect withdraw_count(ann, path, 1).revision == 4
  })
}

test "a count is refused if every farm is finished as its day begins" {
  with_server(() => {
    ann = contractor("ann")
    path = plan_run(ann)
    for late in [count_json(2, []).replace("2027", "2028"), count_json(5, [])] {
      reply = ann.post("{path}/counts", late)
      expect reply.status() == 409 and reply.contains("Every farm is finished")
    }

    expect board_at(ann, path).revision == 0
    expect enter_count(ann, path, 4, []).days()[1..] == ["3: 800 assumed, 5: 400", "5: 400"]
    _ = enter_count(ann, path, 5, [shore(2, 400), shore(3, 400)])
    expect ann.post("{path}/counts", count_json(6, [])).status() == 409

    // A replacement's day begins as it did before.
    expect enter_count(ann, path, 5, []).days()[1..] == ["3: 800 assumed, 6: 400", "6: 400"]
  })
}

test "a count or a withdrawal is done once for each idempotency key, and an open board hears" {
  with_server(() => {
    ann = contractor("ann")
    path = plan_run(ann)
    live = ann.stream("{path}/events")
    expect live.next(2s).contains("changed")

    for _ in 0..2 {
      expect enter_count(ann.with_header("idempotency-key", "a"), path, 1, []).revision == 1
    }

    expect live.next(2s).contains("changed")
    for _ in 0..2 {
      expect withdraw_count(ann.with_header("idempotency-key", "b"), path, 1).revision == 2
    }

    expect live.next(2s).contains("changed")
  })
}

test "a count and its emails outlast a power failure" {
  with_server(() => {
    ann = contractor("ann")
    path = plan_run(ann)
    set_peer("smtp", :down, optional: true)  // The power may fail before the first try.
    counted = enter_count(ann, path, 3, [])

    power_loss()
    var since = checkpoint()
    set_peer("smtp", :ok)
    start([])
    expect board_at(ann, path) == counted
    expect new_emails(edit since) == ["Hill 3 to 4, now 4 to 5", "Isle 4, now 5"]
  })
}

test "counts, rain and withdrawals that arrive together are taken one at a time" {
  with_server(() => {
    ann = contractor("ann")
    path = plan_run(ann)
    _ = enter_count(ann, path, 2, [])
    statuses = simulate(only: [], () => tasks.map_index(4, i => {
      reply = match i {
        0 => try_rain(ann, path, 3)
        1 => ann.post("{path}/counts", count_json(3, [shore(1, 100)]))
        else => ann.delete("{path}/counts/2027-03-02")
      }

      Int(reply.status())
    }))

    // If March 2 was withdrawn first, Glen was assumed to finish then, so the count is refused.
    shown = board_at(ann, path)
    if statuses[1] == 201 {
      expect statuses == [201, 201, 409, 409]
      expect shown.days()[0] == "1: 800 assumed, 3: 100 counted, 5: 700"
    } else {
      expect statuses[..2] == [201, 409] and statuses[2..].sorted() == [200, 404]
      expect shown.days()[0] == "1: 800, 2: 800"
    }

    expect shown.revision == 3
  })
}
