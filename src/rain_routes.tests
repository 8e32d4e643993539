import tasks
import server/scenarios { checkpoint, power_loss, start, wait }
import ./scenes {
  contractor, dates_on, enter_rain, inbox, plan_glen, plan_run, try_rain, updates_in, with_server,
}

with scenarios

test "rain at one farm pushes back the rest of the run, and outlasts a power failure" {
  with_server(() => {
    ann = contractor("ann")
    path = plan_run(ann)
    revised = try_rain(ann, path, 4, [2])
    expect revised.status() == 201
    expect dates_on(revised) == ["1 to 2", "3 to 6", "6"]
    expect revised.json_at("rain") == `[{"id":1,"date":"2027-03-04","farms":[2]}]`

    power_loss()
    start([])
    expect ann.get(path).body == revised.body
  })
}

test "a report that names no farms is for all of them" {
  with_server(() => {
    ann = contractor("ann")
    revised = try_rain(ann, plan_run(ann), 2)
    expect dates_on(revised) == ["1 to 4", "5 to 6", "6"]
    expect revised.json_at("rain.0.farms") == "[1,2,3]"
  })
}

test "a report's farms may be repeated or out of order, and each counts once" {
  with_server(() => {
    (ann, since) = (contractor("ann"), checkpoint())
    revised = try_rain(ann, plan_run(ann), 4, [3, 2, 3])
    expect revised.status() == 201
    expect revised.json_at("rain") == `[{"id":1,"date":"2027-03-04","farms":[2,3]}]`
    wait(1m)
    for name in ["hill", "isle"] { expect updates_in(inbox(since, name)) == [1] }
  })
}

test "rain long before or long after the run moves nothing" {
  with_server(() => {
    ann = contractor("ann")
    path = plan_run(ann)
    planned = dates_on(ann.get(path))
    for date in ["2000-01-01", "2027-02-27", "2027-03-05", "2999-12-31"] {
      expect dates_on(ann.post("{path}/rain", "\{\"date\":\"{date}\"}")) == planned
    }
  })
}

test "a bad report, or one for someone else's run, is refused and changes nothing" {
  with_server(() => {
    ann = contractor("ann")
    path = plan_run(ann)
    for farms in ["[]", "[0]", "[1,4]", "[-9223372036854775808]", "null"] {
      reply = ann.post("{path}/rain", "\{\"date\":\"2027-03-01\",\"farms\":{farms}}")
      expect reply.status() == 400 and reply.text_at("field") == "farms"
    }

    expect ann.post("{path}/rain", `{"date":"2027-02-29"}`).status() == 400
    expect try_rain(contractor("bo"), path, 1).status() == 404
    expect ann.get(path).int_at("revision") == 0
  })
}

test "reports that arrive together all count" {
  with_server(() => {
    ann = contractor("ann")
    path = plan_glen(ann)
    _ = simulate(only: [], () => tasks.map_index(3, i => try_rain(ann, path, 1 + 2 * i)))

    expect dates_on(ann.get(path)) == ["7"]
  })
}

test "withdrawing a report undoes that one alone" {
  with_server(() => {
    ann = contractor("ann")
    path = plan_glen(ann)
    for _ in 0..2 { enter_rain(ann, path, 1) }

    expect contractor("bo").delete("{path}/rain/1").status() == 404
    expect dates_on(ann.delete("{path}/rain/1")) == ["3"]
    expect ann.delete("{path}/rain/1").status() == 404
    expect dates_on(ann.delete("{path}/rain/2")) == ["1"]
  })
}

test "a withdrawn report's id isn't used again, so a repeated withdrawal takes no other" {
  with_server(() => {
    ann = contractor("ann")
    path = plan_glen(ann)
    enter_rain(ann, path, 2)
    _ = ann.delete("{path}/rain/1")
    expect try_rain(ann, path, 1).int_at("rain.0.id") == 3
    expect ann.delete("{path}/rain/1").status() == 404
    expect dates_on(ann.get(path)) == ["3"]
  })
}
