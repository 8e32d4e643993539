// These find every route by themselves, including any that's added later.
import server/access_test { Customer }
import server/request_search
import server/scenarios { anonymous, wait }
import ./relay { FakeRelay, Relay, bad_address }
import ./samples { farm }
import ./scenes { contractor, enter_rain, plan_run, with_faulty_relay }

with scenarios, Relay = FakeRelay {}

fn set_up_customer(name: Str) -> Customer {
  owner = contractor(name)
  path = plan_run(owner, [farm("{name}-glen", 200), farm("{name}-hill", 150)])

  // The relay refuses these emails, so that the outbox has something to show.
  Relay.fault = bad_address
  enter_rain(owner, path, 2, [1])
  count =
    `{"date":"2027-03-01","farms":[{"number":1,"sheep":200},{"number":2,"sheep":10,"left":150}]}`
  expect owner.post("{path}/counts", count).status() == 201
  wait(2s)
  Relay.fault = none
  expect owner.put("{path}/farms/2/email", `{"email":"hill@example.org"}`).status() == 200
  _ = anonymous().get(owner.post("{path}/gang-link", "").text_at("path"))
  Customer { people: [owner] }
}

test "each route keeps contractors apart" {
  set_time_limit(5m)
  access_test.run(with_faulty_relay, set_up_customer, [:shared_input("GET /truck/:code", "code")])
}

test "no sequence of requests breaks a rule, panics or gets a 500" (seed: request_search.Seed) {
  request_search.run(with_faulty_relay, seed, set_up_customer)
}
