import ./samples { autumn_plan, march }
import ./schedule { Rain }

test "a letter has the old and new dates of each of the farmer's farms that moved" {
  farms = [("Glen", 100), ("Hill", 200), ("Isle", 100)].map(((name, flock)) => {
    Farm { name, email: "jo@example.com", flock, daily_tally: 100 }
  })

  before = Run { plan: autumn_plan(farms) }
  rain = Rain { day: march(3), farms: [1] }

  expect for_change(before, before.with_rain(rain), :rain(rain.day)) == [
    Letter {
      to: "jo@example.com",
      subject: "New shearing dates: Autumn, update 1",
      text: """
        Rain on Wed 3 Mar 2027 has moved your shearing.

        Hill
        Old dates: Tue 2 Mar 2027 to Wed 3 Mar 2027
        New dates: Tue 2 Mar 2027 to Fri 5 Mar 2027

        Isle
        Old dates: Thu 4 Mar 2027
        New dates: Sat 6 Mar 2027

        """,
    },
  ]
}

test "a letter about a count says whether it was entered or withdrawn" {
  day = march(1)
  expect opening(:count(day)) == "The gang's count for Mon 1 Mar 2027 has moved your shearing."
  expect opening(:withdrawn_count(day))
    == "The gang's count for Mon 1 Mar 2027 was withdrawn, which has moved your shearing."
}

test "dates are right across a new year and a leap day" {
  first_day = Date { year: 2027, month: 12, day: 31 }.day_number()
  expect span(Dates { start: first_day, finish: first_day + 1 })
    == "Fri 31 Dec 2027 to Sat 1 Jan 2028"
  expect span(Dates { start: first_day + 60, finish: first_day + 60 }) == "Tue 29 Feb 2028"
}

const addresses: List<Text> = ["jo@example.com", "JO@example.com", "al@example.com"]

type Few = Int where 1 <= it <= 4
type Position = Int where 0 <= it <= 2
type SmallFarms = List<(Position, Few, Few)> where 1 <= it.size <= 5

test "a letter names each of its farmer's farms that moved once, and no other farm" (
  small: SmallFarms,
  wet_day: Few,
  wet_farm: Position,
) {
  farms = List.filled_by(small.size, at => {
    (farmer, flock, daily_tally) = small[at]
    Farm { name: "Farm {at}", email: addresses[farmer], flock, daily_tally }
  })

  before = Run { plan: autumn_plan(farms) }
  rain = Rain { day: march(wet_day - 1), farms: [wet_farm] }
  after = before.with_rain(rain)
  for letter in for_change(before, after, :rain(rain.day)) {
    for at, farm in farms {
      is_theirs = farm.email.equals_no_case_ascii(letter.to)
      has_moved = before.dates()[at] != after.dates()[at]
      expect letter.text.count(farm.name) == if is_theirs and has_moved { 1 } else { 0 }
    }
  }
}
