import ./count { Count, Shorn }
import ./plan { Farm, Plan }

test "the board tells assumed, counted and planned days apart, and has the new flock" {
  start = Date { year: 2027, month: 3, day: 1 }
  glen = Farm { name: "Glen", email: "glen@example.com", flock: 200, daily_tally: 100 }
  run = Run { plan: Plan { name: "Autumn", start, farms: [glen] } }
    .with_count(Count {
      day: start.day_number() + 1,
      farms: [Shorn { farm: 0, sheep: 70, left: 50 }],
    })
    .with_count(Count { day: start.day_number() + 2, farms: [] })

  shown = Board.of("id", run)
  expect shown.farms[0].flock == 220
  expect shown.farms[0].days.map(day => "{day.date} {day.sheep} {day.status}")
    == ["2027-03-01 100 assumed", "2027-03-02 70 counted", "2027-03-04 50 planned"]
  expect json.encode(shown).contains(
    `"counts":[{"date":"2027-03-02","farms":[{"number":1,"sheep":70,"left":50}]},`
      + `{"date":"2027-03-03","farms":[]}]`
  )
}
