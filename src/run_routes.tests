import server/scenarios { anonymous, kill, set_peer, start }
import ./samples { autumn_farms, farm }
import ./scenes { contractor, dates_on, enter_rain, plan_json, plan_run, unsent, with_server }

with scenarios

test "a run is saved once for each idempotency key, and survives a crash" {
  with_server(() => {
    ann = contractor("ann").with_header("idempotency-key", "k")
    for _ in 0..2 {
      expect ann.post("/runs", plan_json(autumn_farms())).status() == 201
    }

    kill()
    start([])
    expect ann.get("/runs").int_at("runs.size") == 1
  })
}

test "only a contractor can plan a run" {
  with_server(() => {
    for stranger in [anonymous(), contractor("eve")] {
      expect stranger.post("/runs", plan_json(autumn_farms())).status() == 401
    }
  })
}

test "a plan that can't be worked is refused, with the field at fault" {
  with_server(() => {
    good = plan_json([farm("Glen", 200)])
    for (bad, field) in [
      (good.replace("200", "0"), "farms[0].flock"),
      (good.replace("100", "0"), "farms[0].daily_tally"),
      (good.replace("glen@", "a@example.com,glen@"), "farms[0].email"),
      (good.replace("glen@", "glen@{"a.".repeat(200)}"), "farms[0].email"),
      (good.replace("Glen", `Glen\nNew dates`), "farms[0].name"),
      (good.replace("Autumn", " "), "name"),
      (good.replace("03-01", "02-30"), "start"),
      (good.replace("2027", "9999"), "start"),
      (plan_json([]), "farms"),
      (plan_json(List.filled(201, farm("Glen", 1))), "farms"),
      (plan_json([farm("Glen", 100_001)]), "farms"),
    ] {
      reply = contractor("ann").post("/runs", bad)
      expect reply.status() == 400 and reply.text_at("field") == field
    }

    expect contractor("ann").post("/runs", plan_json(List.filled(200, farm("Glen", 500)))).status()
      == 201
  })
}

test "the board shows each farm's dates and days" {
  with_server(() => {
    ann = contractor("ann")
    shown = ann.get(plan_run(ann))
    expect dates_on(shown) == ["1 to 2", "3 to 4", "4"]
    expect shown.json_at("farms.1")
      == `{"number":2,"name":"Hill","email":"hill@example.com","flock":1200,"daily_tally":800,`
        + `"start":"2027-03-03","finish":"2027-03-04",`
        + `"days":[{"date":"2027-03-03","sheep":800,"status":"planned"},`
        + `{"date":"2027-03-04","sheep":400,"status":"planned"}]}`
    expect shown.json_at("counts") == "[]"
  })
}

test "runs are listed newest first, a page at a time" {
  with_server(() => {
    ann = contractor("ann")
    for i in 1..=51 {
      expect ann.post("/runs", plan_json(autumn_farms(), "Run {i}")).status() == 201
    }

    first = ann.get("/runs")
    expect first.int_at("runs.size") == 50 and first.text_at("runs.0.name") == "Run 51"
    last = ann.get("/runs?from={first.text_at("next")}")
    expect last.text_at("runs.0.name") == "Run 1" and last.json_at("next") == "null"
  })
}

test "the outbox is listed by address and then by update, a page at a time" {
  with_server(() => {
    ann = contractor("ann")
    names = List.filled_by(30, at => "f{(at + 1).zero_pad(2)}")
    path = plan_run(ann, names.reversed().map(name => farm(name, 800, 800)))
    set_peer("smtp", :down)
    for date in [1, 3] { enter_rain(ann, path, date) }

    cursor = ann.get("{path}/outbox").text_at("next")
    expect ann.get("{path}/outbox?from={cursor}").json_at("next") == "null"
    in_order = names.flat_map(name => [1, 2].map(update => "{name} {update} waiting"))
    expect unsent(ann, path) == in_order[..50] and unsent(ann, path, cursor) == in_order[50..]
  })
}

test "only its contractor can see or delete a run" {
  with_server(() => {
    (ann, bo) = (contractor("ann"), contractor("bo"))
    path = plan_run(ann)
    expect bo.get(path).status() == 404 and bo.delete(path).status() == 404
    expect bo.get("/runs").int_at("runs.size") == 0
    expect ann.delete(path).status() == 204
    expect ann.get(path).status() == 404
  })
}

test "an open board hears of each change to its own run, until that's deleted" {
  with_server(() => {
    ann = contractor("ann")
    (path, other) = (plan_run(ann), plan_run(ann))
    expect contractor("bo").get("{path}/events").status() == 404
    live = ann.stream("{path}/events")
    expect live.next(2s).contains("changed")

    enter_rain(ann, other, 2)
    expect live.read_for(5s).is_empty()

    enter_rain(ann, path, 2)
    expect live.next(2s).contains("changed")
    _ = ann.delete("{path}/rain/1")
    expect live.next(2s).contains("changed")

    _ = ann.delete(path)
    expect live.wait_for_close(5s) == 1000
  })
}
