// Reads an email's words back, for the tests.

pub fn update_in(subject: Str) -> Int {
  subject.strip_prefix("New shearing dates: Autumn, update ")?.to_int()
    else panic("this isn't the subject of an email about Autumn")
}

// Each farm that an email tells of, as in "Glen 1 to 2, now 1 to 3".
pub fn moves_in(text: Str) -> List<Text> {
  lines = text.lines()
  var moves = List<Text>()
  for at, line in lines {
    was = line.strip_prefix("Old dates: ") else continue
    now = lines[at + 1].strip_prefix("New dates: ") else panic("no new dates follow the old")
    moves.push("{lines[at - 1]} {days_in(was)}, now {days_in(now)}")
  }

  moves
}

// Reads "Mon 1 Mar 2027 to Tue 2 Mar 2027" as "1 to 2".
fn days_in(dates: Str) -> Text {
  dates.words().filter(word => word == "to" or word.to_int() is some(1..=31)).join(" ")
}
