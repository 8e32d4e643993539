import server/scenarios { anonymous, kill, start, stored_rows }
import ./scenes { contractor, farm, plan_json, three_farms, with_server }

with scenarios

test "a run is saved once for each idempotency key, and survives a crash" {
  with_server(() => {
    ann = contractor("ann").with_header("idempotency-key", "k")
    for _ in 0..2 {
      expect ann.post("/runs", plan_json(three_farms())).status() == 201
    }

    kill()
    start([])
    expect stored_rows("runs").size == 1
  })
}

test "only a contractor can plan a run" {
  with_server(() => {
    for stranger in [anonymous(), contractor("eve")] {
      expect stranger.post("/runs", plan_json(three_farms())).status() == 401
    }
  })
}

test "a plan that can't be worked is refused, with the field at fault" {
  with_server(() => {
    good = plan_json([farm("Glen", 200)])
    for (bad, field) in [
      (good.replace("200", "0"), "farms[0].flock"),
      (good.replace("100", "0"), "farms[0].daily_tally"),
      (good.replace("glen@", "a@example.com,glen@"), "farms[0].email"),
      (good.replace("Glen", `Glen\nNew dates`), "farms[0].name"),
      (good.replace("Autumn", " "), "name"),
      (good.replace("03-01", "02-30"), "start"),
      (good.replace("2027", "9999"), "start"),
      (plan_json([]), "farms"),
      (plan_json(List.filled(201, farm("Glen", 1))), "farms"),
      (plan_json([farm("Glen", 100_001)]), "farms"),
    ] {
      reply = contractor("ann").post("/runs", bad)
      expect reply.status() == 400 and reply.text_at("field") == field
    }

    expect contractor("ann").post("/runs", plan_json(List.filled(200, farm("Glen", 500)))).status()
      == 201
  })
}
