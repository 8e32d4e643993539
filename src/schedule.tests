fn farm(flock: Sheep, daily_tally: Sheep = 100) -> Farm {
  Farm { name: "Glen", email: "glen@example.com", flock, daily_tally }
}

// Each stint as (farm, day, sheep), in a run that starts on day 1.
fn worked(farms: [Farm], rains: [Rain] = []) -> List<(Int, Int, Int)> {
  stints(1, farms, rains).map(stint => (Int(stint.farm), Int(stint.day), Int(stint.sheep)))
}

test "the next farm gets what's left of the day" {
  expect worked([farm(150), farm(30), farm(100)])
    == [(0, 1, 100), (0, 2, 50), (1, 2, 30), (2, 2, 20), (2, 3, 80)]
}

test "a shared day is held to the lowest tally of its farms" {
  expect worked([farm(10, 40), farm(130)]) == [(0, 1, 10), (1, 1, 30), (1, 2, 100)]
  expect worked([farm(50), farm(40, 40)]) == [(0, 1, 50), (1, 2, 40)]
}

test "rain costs its own day and the next, and a second day of it costs one more" {
  (second, third) = (Rain { day: 2, farms: [0] }, Rain { day: 3, farms: [0] })
  expect worked([farm(200)], [second]) == [(0, 1, 100), (0, 4, 100)]
  expect worked([farm(200)], [third, second, third]) == [(0, 1, 100), (0, 5, 100)]
}

test "rain on the eve of the run costs its first day" {
  expect worked([farm(100)], [Rain { day: 0, farms: [0] }]) == [(0, 2, 100)]
}

test "the gang waits for a wet farm, even if a later one is dry" {
  expect worked([farm(100), farm(100)], [Rain { day: 1, farms: [0] }]) == [(0, 3, 100), (1, 4, 100)]
}

test "rain moves nothing if the gang has left that farm, or it dries before they come" {
  farms = [farm(200), farm(100)]
  expect worked(farms, [Rain { day: 3, farms: [0] }, Rain { day: 1, farms: [1] }]) == worked(farms)
}
