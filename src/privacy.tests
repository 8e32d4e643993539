// Each of these plays a scene with a secret and without it, and compares all that outsiders are
// sent. They find every route by themselves, including any that's added later.
import server/scenarios { TestClient, anonymous, set_peer, wait }
import server/two_worlds
import ./plan { Farm }
import ./relay { FakeRelay, Fault, Relay, bad_address }
import ./samples { farm }
import ./scenes { contractor, enter_rain, plan_json, plan_run, with_faulty_relay, with_server }

with scenarios, Relay = FakeRelay {}

// Plans a run with a report, a count, a correction, a link and some unsent emails, and returns its
// path.
fn busy_run(owner: TestClient) -> Text {
  path = plan_run(owner)
  enter_rain(owner, path, 2)
  _ = owner.post("{path}/counts", `{"date":"2027-03-01","farms":[{"number":1,"sheep":400}]}`)
  _ = owner.put("{path}/farms/2/email", `{"email":"hill@example.org"}`)
  _ = owner.post("{path}/gang-link", "")
  wait(2s)
  path
}

test "Bo can't tell that Ann has a run" {
  set_time_limit(5m)

  // Emails fail or stay waiting. A relay that's down won't do here: each retry draws a random
  // delay, which can shift the simulated random numbers, and so the random part of Bo's next id.
  Relay.fault = each(bad_address, Fault { step: :text, answer: :silence })
  two_worlds.run(with_faulty_relay, worlds => {
    (ann, bo) = (contractor("ann"), contractor("bo"))
    _ = busy_run(bo)
    _ = worlds.secretly(owner: ann, outsiders: [bo, anonymous()], () => ann.get(busy_run(ann)))
    _ = busy_run(bo)
  })
}

test "the gang's link tells nothing of the farmers' addresses" {
  set_time_limit(5m)
  two_worlds.run(with_server, worlds => {
    ann = contractor("ann")
    glen = farm("Glen", 200)
    planned = worlds.secretly_either(
      owner: ann,
      outsiders: [anonymous()],
      () => ann.post("/runs", plan_json([glen, farm("Hill", 150)])),
      () => ann.post("/runs", plan_json([glen, Farm { ..farm("Hill", 150), email: glen.email }])),
    )
    link = ann.post("/runs/{planned.text_at("id")}/gang-link", "").text_at("path")
    expect anonymous().get(link).status() == 200
  })
}

test "a cursor from Ann's lists shows Bo nothing of hers" {
  with_server(() => {
    (ann, bo) = (contractor("ann"), contractor("bo"))
    set_peer("smtp", :down)
    hers = plan_run(ann, List.filled_by(60, at => farm("Ann{at}", 100)))
    enter_rain(ann, hers, 1)
    for _ in 0..51 { _ = plan_run(ann) }
    his = busy_run(bo)

    for (her_list, his_list) in [("/runs", "/runs"), ("{hers}/outbox", "{his}/outbox")] {
      cursor = ann.get(her_list).text_at("next")
      expect bo.get("{his_list}?from={cursor}").body == bo.get(his_list).body
    }
  })
}
