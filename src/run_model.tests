// Compares a run's board and letters with a plain model of the rules, through any mix of counts,
// rain and withdrawals. The model keeps flocks and statuses, and plans one sheep at a time.
import error
import time { Date }
import ./board { Board }
import ./closed { Status }
import ./count { Count, Shorn }
import ./letters
import ./plan { Farm }
import ./run { Run }
import ./samples { autumn_plan, march }
import ./schedule { Rain }

// Dates are days of March, and the run starts on the 1st.
type Early = Int where 1 <= it <= 7
type Few = Int where 1 <= it <= 5
type FewOrNone = Int where 0 <= it <= 3
type Position = Int where 0 <= it <= 2
type Lines = List<(Few, FewOrNone?)> where it.size <= 3

type Step =
  | count(date: Early, lines: Lines)
  | count_from(date: Early, first: Position, lines: Lines)
  | withdraw_count(Early)
  | withdraw_latest
  | rain(date: Early, farm: Position)
  | withdraw_oldest_rain

data Work { farm: Int, date: Int, sheep: Int, status: Status }

// `counts` has each one's date, and its farms' numbers, sheep and sheep left.
data Book {
  flocks: List<Int>,
  work: List<Work> = [],
  counts: List<(Int, List<(Int, Int, Int)>)> = [],
}

// `undo` has the book as it was before each count, and `redo` as that count's day began.
data Model {
  tallies: List<Int>,
  book: Book,
  undo: List<Book> = [],
  redo: List<Book> = [],
  rains: List<(Int, Int)> = [],
}

fn Book.left(self, farm: Int) -> Int {
  @flocks[farm] - @work.filter(work => work.farm == farm).sum(work => work.sheep)
}

fn Book.first_unfinished(self) -> Int { [0, 1, 2].first_where(farm => @left(farm) > 0) else 3 }
fn Model.latest(self) -> Int { @book.counts.last()?.0 else 0 }

fn Model.days(self) -> List<Work> {
  var planned = List<Work>(), date = @latest() + 1
  for farm in 0..3 {
    for _ in 0..@book.left(farm) {
      while not @has_room(planned, farm, date) { date += 1 }
      if planned.last() is some(last) and last.farm == farm and last.date == date {
        planned[planned.size - 1].sheep += 1
      } else {
        planned.push(Work { farm, date, sheep: 1, status: :planned })
      }
    }
  }

  @book.work + planned
}

fn Model.has_room(self, planned: [Work], farm: Int, date: Int) -> Bool {
  today = planned.filter(work => work.date == date)
  sheep = today.sum(work => work.sheep) + 1
  not @rains.has((date, farm))
    and not @rains.has((date - 1, farm))
    and sheep <= @tallies[farm]
    and today.all(work => sheep <= @tallies[work.farm])
}

fn Model.book_as_day_begins(self, date: Int) -> Book {
  if date == @latest() { return @redo[@redo.size - 1] }
  assumed = @days().filter(work => work.status is :planned and work.date < date)
  Book { ..@book, work: @book.work + assumed.map(work => Work { ..work, status: :assumed }) }
}

// Returns whether the count is taken.
fn Model.count(edit self, date: Int, farms: [Shorn]) -> Bool {
  if date < @latest() { return false }
  morning = @book_as_day_begins(date)
  if [0, 1, 2].all(farm => morning.left(farm) == 0) { return false }
  var book = copy morning, lines = List<(Int, Int, Int)>()
  for shorn in farms {
    if shorn.farm != book.first_unfinished() or lines.any(line => line.0 == shorn.farm + 1) {
      return false
    }

    book.work.push(Work { farm: shorn.farm, date, sheep: shorn.sheep, status: :counted })
    if shorn.left is some(left) { book.flocks[shorn.farm] += left - book.left(shorn.farm) }
    if book.left(shorn.farm) < 0 { return false }
    lines.push((shorn.farm + 1, shorn.sheep, book.left(shorn.farm)))
  }

  if date > @latest() {
    @undo.push(@book)
    @redo.push(morning)
  }

  book.counts.push((date, lines))
  @book = book
  true
}

fn Model.withdraw(edit self, date: Int) -> Bool {
  if date != @latest() { return false }
  @book = @undo.pop() else return false
  _ = @redo.pop()
  true
}

fn Model.dates(self, farm: Int) -> (Int?, Int?) {
  dates = @days().filter(work => work.farm == farm).map(work => work.date)
  (dates.min(), dates.max())
}

fn in_march(date: Date) -> Int { date.day_number() - march(0) }

fn unless_refused(change: fn() -> Run fails error.Error) -> Run? {
  change() catch _ { return none }
}

fn count_in_both(edit model: Model, run: Run, date: Int, first: Int, lines: Lines) -> Run? {
  farms = List.filled_by(lines.size, i => {
    Shorn { farm: (first + i) % 3, sheep: lines[i].0, left: lines[i].1.map(left => left) }
  })

  changed = unless_refused(() => run.with_count(Count { day: march(date), farms }))
  expect (changed is not none) == model.count(date, farms)
  changed
}

fn withdraw_in_both(edit model: Model, run: Run, date: Int) -> Run? {
  changed = unless_refused(() => run.without_count(march(date)))
  expect (changed is not none) == model.withdraw(date)
  changed
}

// Returns the changed run, or none if the step is refused.
fn take_in_both(edit model: Model, run: Run, step: Step) -> Run? {
  match step {
    :count(date, lines) => {
      first = model.book_as_day_begins(date).first_unfinished()
      count_in_both(edit model, run, date, first, lines)
    }
    :count_from(date, first, lines) => count_in_both(edit model, run, date, first, lines)
    :withdraw_count(date) => withdraw_in_both(edit model, run, date)
    :withdraw_latest => withdraw_in_both(edit model, run, model.latest())
    :rain(date, farm) => {
      model.rains.push((date, farm))
      run.with_rain(Rain { day: march(date), farms: [farm] })
    }
    :withdraw_oldest_rain => {
      oldest = try run.reports.first()
      model.rains.remove(0)
      run.without_report(oldest.id)
    }
  }
}

test "the board and the letters agree with a plain model" (
  sizes: [(Few, Few); 3],
  steps: List<Step>,
) {
  farms = List.filled_by(3, at => {
    Farm { name: "Glen", email: "{at}@example.com", flock: sizes[at].0, daily_tally: sizes[at].1 }
  })

  var run = Run { plan: autumn_plan(farms) }
  var model = Model {
    tallies: sizes.map(size => Int(size.1)),
    book: Book { flocks: sizes.map(size => Int(size.0)) },
  }

  for step in steps {
    was = copy model
    changed = take_in_both(edit model, run, step) else continue
    shown = Board.of("id", changed)
    expect shown.farms.map(line => line.flock) == model.book.flocks
    expect model.days() == shown.farms.flat_map(line => line.days.map(day => {
      Work { farm: line.number - 1, date: in_march(day.date), sheep: day.sheep, status: day.status }
    }))

    expect model.book.counts == shown.counts.map(line => {
      (in_march(line.date), line.farms.map(shorn => (shorn.number, shorn.sheep, shorn.left)))
    })

    owed = [0, 1, 2].filter(at => model.book.left(at) > 0 and model.dates(at) != was.dates(at))
    expect letters.for_change(run, changed, :count(0)).map(letter => letter.to)
      == owed.map(at => farms[at].email)
    run = changed
  }
}
