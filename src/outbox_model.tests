// Compares the outbox with a plain model, through any mix of rain, corrections and tries. The test
// plays the mailer, so a correction can come at any point in a try.
import time
import server/jobs { Queue }
import server/private_rows { Private }
import server/saved_state { Tx }
import ./access
import ./correction_routes
import ./emails { moves_in, update_in }
import ./outbox { Deliveries, Delivery }
import ./plan
import ./rain_routes { NewReport }
import ./run { Run }
import ./samples { autumn_plan, farm }
import ./state { State }

const addresses: List<Text> = ["a@example.com", "b@example.com", "B@example.com", "c@example.com"]

type Address = Int where 0 <= it <= 3
type Position = Int where 0 <= it <= 1
type Few = Int where 0 <= it <= 5

// A try that's `put_off` saves nothing, just as if a crash had cut it short.
type Ending = sent | failed | put_off | relay_down

// `begin` and `end` choose among the jobs that aren't being tried, and those that are.
type Step =
  | rain(Position)
  | correct(Position, Address)
  | begin(Few)
  | end(Few, Ending)
  | whole_try(Few, Ending)
  | clear

data Email { to: Text, update: Int, text: Text, has_failed: Bool = false }

// `offered` has every email that the relay may have heard of, and `sent` those that it took.
type Model {
  addresses: List<Text>,
  outbox: List<Email> = [],
  offered: List<Email> = [],
  sent: List<Email> = [],
}

fn is_same(one: Str, other: Str) -> Bool { one.lower_ascii() == other.lower_ascii() }

fn has_newer(emails: [Email], to: Str, update: Int) -> Bool {
  emails.any(other => is_same(other.to, to) and other.update > update)
}

fn Model.correct(edit self, at: Position, to: Str) {
  mistake = replace(edit @addresses[at], to)
  if @addresses.any(other => is_same(other, mistake)) { return }
  for edit email in @outbox {
    if is_same(email.to, mistake)
        and not has_newer(@offered, to, email.update)
        and not has_newer(@sent, mistake, email.update) {
      email = Email { ..email, to, has_failed: false }
    }
  }
}

type World {
  state: State,
  tx: Tx,
  model: Model,
  idle: List<Delivery> = [],
  tries: List<(Delivery, Email)> = [],
}

fn email_in(entry: outbox.Entry) -> Email {
  update = update_in(entry.letter.subject)
  Email { to: entry.letter.to, update, text: entry.letter.text, has_failed: entry.has_failed }
}

fn World.emails(self) -> List<Email> {
  var emails = List<Email>(), cursor = ""
  loop {
    page = access.writer_for(@tx).unsent_letters(@state, "0", cursor)
    emails.append(page.items.map(entry => email_in(entry)))
    cursor = page.next else return emails
  }
}

// Rain on a farm's first day always moves it.
fn World.rain(edit self, at: Position) {
  viewer = access.writer_for(@tx)
  date = time.Date.from_day_number(viewer.find_run(@state, "0").dates()[at].start)
  run = rain_routes.add_report(edit @state, edit @tx, viewer, "0", NewReport {
    date,
    farms: [at + 1],
  })

  written = @emails().filter(email => email.update == run.revision)
  expect written.any(email => is_same(email.to, @model.addresses[at]))
  expect written.all(email => @model.addresses.has(email.to))
  @model.outbox.append(written)
}

// Returns false if there's no job, it has nothing to send, or its farmer has a try under way.
fn World.begin(edit self, choice: Few) -> Bool {
  if @idle.is_empty() { return false }
  job = @idle.remove(choice % @idle.size)
  entry = @state.outbox.get(job) else {
    expect not @state.outbox.begin_try(job)
    @state.outbox.settle(edit @tx, job, :canceled)
    return false
  }

  email = email_in(entry)
  if @tries.any(begun => is_same(begun.1.to, email.to)) {
    @idle.push(job)
    return false
  }

  // This is the harm: an older email after a newer one.
  expect @state.outbox.begin_try(job)
  expect not has_newer(@model.offered, email.to, email.update)
  @model.offered.push(email)
  @tries.push((job, email))
  true
}

fn World.end(edit self, at: Int, ending: Ending) {
  (job, email) = @tries.remove(at)
  is_void = @state.outbox.get(job) is none
  match ending {
    :sent => @state.outbox.settle(edit @tx, job, :sent)
    :failed => @state.outbox.settle(edit @tx, job, :failed)
    :relay_down => @state.outbox.take_back_try(("ann", "0", email.to.lower_ascii()))
    :put_off => {}
  }

  if ending is :put_off | :relay_down { @idle.push(job) }
  if ending is :relay_down {
    _ = @model.offered.remove(@model.offered.find_last_where(it => it == email) else panic("begun"))
  }

  if is_void { return }
  place = @model.outbox.find(email) else panic("it's still waiting")
  match ending {
    :sent => @model.sent.push(@model.outbox.remove(place))
    :failed => @model.outbox[place].has_failed = true
    :put_off | :relay_down => {}
  }
}

fn World.correct(edit self, at: Position, to: Str) {
  viewer = access.writer_for(@tx)
  run = correction_routes.correct_address(edit @state, edit @tx, viewer, "0", at + 1, to)
  @model.correct(at, to)

  // The run begins with rain that moves both farms, and nothing moves them back.
  [written] = @emails().filter(email => email.update == run.revision) else panic("not one email")
  expect written.to == to and not written.has_failed
  now = run.dates()[at]
  days = [now.start, now.finish].map(day => time.Date.from_day_number(day))
  expect moves_in(written.text)
    == ["Glen{at} {2 * at + 1} to {2 * at + 2}, now {days[0].day} to {days[1].day}"]
  @model.outbox.push(written)
}

fn World.take_step(edit self, step: Step) {
  match step {
    :rain(at) => @rain(at)
    :correct(at, to) => @correct(at, addresses[to])
    :begin(choice) => _ = @begin(choice)
    :end(choice, ending) => if not @tries.is_empty() { @end(choice % @tries.size, ending) }
    :whole_try(choice, ending) => if @begin(choice) { @end(@tries.size - 1, ending) }
    :clear => {
      _ = @state.outbox.clear_failed(@tx, "0")
      @model.outbox.retain(email => not email.has_failed)
    }
  }

  while Deliveries {}.first_for(@tx, "ann") is some(job) {
    @idle.push(job.value)
    Deliveries {}.cancel(edit @tx, job)
  }
}

fn in_order(emails: [Email]) -> List<Email> {
  emails.sorted_by(email => (email.to[..], email.update, email.text[..], email.has_failed))
}

test "corrections lose no email, and leave each farmer's oldest with just one job" (
  steps: List<Step>,
  last_address: Address,
) {
  farms = List.filled_by(2, at => plan.Farm { ..farm("Glen{at}", 200), email: addresses[at] })
  planned = autumn_plan(farms)
  var world = World {
    state: State {},
    tx: saved_state.fake_tx("ann", Moment.epoch()),
    model: Model { addresses: copy addresses[..2] },
  }

  world.state.runs.put(("ann", "0"), Private("ann", Run { plan: planned, has_mail_history: true }))

  // Each farmer begins with some emails, and neither has them all.
  opening = List<Step>.filled_by(3, i => :rain((i + 1) % 2))

  // At the end, both farms move away in the middle of a try, and come back after it.
  ending: List<Step> = [
    :begin(0),
    :correct(0, 3),
    :correct(1, 3),
    :end(0, :relay_down),
    :correct(0, last_address),
    :correct(1, last_address),
  ]

  for step in opening + steps + ending {
    world.take_step(step)
    expect in_order(world.emails()) == in_order(world.model.outbox)

    jobs = world.idle + world.tries.map(begun => begun.0)
    due = jobs.filter_map(job => world.state.outbox.get(job)).map(entry => email_in(entry))
    for to in addresses {
      waiting = world.model.outbox.filter(email => is_same(email.to, to) and not email.has_failed)
      expect due.filter(email => is_same(email.to, to)).map(email => email.update)
        == waiting.map(email => email.update).sorted().first_items(1)
    }
  }
}
