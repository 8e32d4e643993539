// The dates, farms and plans that the tests share. Every run starts on Monday 2027-03-01, so a test
// gives a date as a day of that March.
import time { Date }
import ./plan { Farm, Plan }
import ./schedule { Day }

const march_1 = Date { year: 2027, month: 3, day: 1 }

// It counts on past the month's end, so 32 is April 1.
pub fn march(date: Int) -> Day { march_1.day_number() + date - 1 }

// A farm whose farmer is at NAME@example.com.
pub fn farm(name: Str, flock: Int, daily_tally: Int = 100) -> Farm {
  Farm { name, email: "{name.lower_ascii()}@example.com", flock, daily_tally }
}

// In dry weather: Glen on March 1 and 2, Hill on the 3rd and 4th, and Isle on the 4th.
pub fn autumn_farms() -> List<Farm> {
  [farm("Glen", 1_600, 800), farm("Hill", 1_200, 800), farm("Isle", 400, 800)]
}

pub fn autumn_plan(farms: List<Farm>) -> Plan { Plan { name: "Autumn", start: march_1, farms } }
