import ./count { Count, Shorn }
import ./samples { autumn_plan, farm, march }

test "the board tells assumed, counted and planned days apart, and has the new flock" {
  run = Run { plan: autumn_plan([farm("Glen", 200)]) }
    .with_count(Count { day: march(2), farms: [Shorn { farm: 0, sheep: 70, left: 50 }] })
    .with_count(Count { day: march(3), farms: [] })

  shown = Board.of("id", run)
  expect shown.farms[0].flock == 220
  expect shown.farms[0].days.map(day => "{day.date} {day.sheep} {day.status}")
    == ["2027-03-01 100 assumed", "2027-03-02 70 counted", "2027-03-04 50 planned"]
  expect json.encode(shown).contains(
    `"counts":[{"date":"2027-03-02","farms":[{"number":1,"sheep":70,"left":50}]},`
      + `{"date":"2027-03-03","farms":[]}]`
  )
}
