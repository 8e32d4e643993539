import ./plan { Plan }
import ./schedule { Rain }

test "a letter has the old and new dates of each of the farmer's farms that moved" {
  farms = [("Glen", 100), ("Hill", 200), ("Isle", 100)].map(((name, flock)) => {
    Farm { name, email: "jo@example.com", flock, daily_tally: 100 }
  })

  start = Date { year: 2027, month: 3, day: 1 }
  before = Run { plan: Plan { name: "Autumn", start, farms } }
  rain = Rain { day: start.day_number() + 2, farms: [1] }

  expect for_change(before, before.with_rain(rain), :rain(rain.day)) == [
    Letter {
      to: "jo@example.com",
      subject: "New shearing dates: Autumn, update 1",
      text: """
        Rain on Wed 3 Mar 2027 has moved your shearing.

        Hill
        Old dates: Tue 2 Mar 2027 to Wed 3 Mar 2027
        New dates: Tue 2 Mar 2027 to Fri 5 Mar 2027

        Isle
        Old dates: Thu 4 Mar 2027
        New dates: Sat 6 Mar 2027

        """,
    },
  ]
}
