fn farms_of(emails: [Str]) -> List<Farm> {
  emails.map(email => Farm { name: "Glen", email, flock: 100, daily_tally: 100 })
}

fn days(start: Int, finish: Int) -> Dates { Dates { start, finish } }

test "a farmer is told if their start or their finish moved, and not otherwise" {
  farms = farms_of(["a@example.com", "b@example.com", "c@example.com", "d@example.com"])
  was = [days(1, 2), days(3, 4), days(4, 7), days(8, 8)]
  now = [days(1, 2), days(3, 5), days(5, 7), days(8, 8)]
  expect by_farmer(farms, 0, was, now) == Map.of_pairs([
    ("b@example.com", [Move { farm: 1, was: days(3, 4), now: days(3, 5) }]),
    ("c@example.com", [Move { farm: 2, was: days(4, 7), now: days(5, 7) }]),
  ])
  expect by_farmer(farms, 0, was, was).is_empty()
}

test "a farmer with several farms is told once, however their address is capitalized" {
  farms = farms_of(["jo@example.com", "jo@example.com", "Jo@Example.com"])
  moves =
    by_farmer(farms, 0, [days(1, 1), days(2, 2), days(3, 3)], [days(1, 1), days(4, 4), days(5, 5)])
  expect moves.size == 1
  expect moves.get("jo@example.com") is some([Move { farm: 1, .. }, Move { farm: 2, .. }])
}

test "a finished farm is left out, even if its farmer is told of another" {
  farms = farms_of(["al@example.com", "jo@example.com", "jo@example.com"])
  was = [days(1, 2), days(3, 4), days(5, 5)]
  now = [days(1, 1), days(2, 2), days(3, 3)]
  expect by_farmer(farms, 2, was, now)
    == Map.of_pairs([("jo@example.com", [Move { farm: 2, was: days(5, 5), now: days(3, 3) }])])
}
