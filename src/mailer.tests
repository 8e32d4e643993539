import tasks
import server/scenarios { Checkpoint, Reply, checkpoint, last_as_reply, wait }
import ./scenes { contractor, farm, plan_run, with_server }

with scenarios

// The emails that reached NAME@example.com, oldest first.
fn inbox(since: Checkpoint, name: Str) -> List<Reply> {
  since.outgoing_calls("MAIL {name}@example.com").map(call => last_as_reply([call]))
}

fn counts(since: Checkpoint) -> List<Int> {
  ["glen", "hill", "isle"].map(name => Int(inbox(since, name).size))
}

test "only the farmers whose dates moved are emailed, each by themselves" {
  with_server(() => {
    (ann, since) = (contractor("ann"), checkpoint())
    _ = ann.post("{plan_run(ann)}/rain", `{"date":"2027-03-04","farms":[2]}`)
    wait(1m)

    expect counts(since) == [0, 1, 1]
    email = inbox(since, "hill")[0]
    expect email.header("subject") == "New shearing dates: Autumn, update 1"
    expect email.contains("Old dates: Wed 3 Mar 2027 to Thu 4 Mar 2027")
    expect email.contains("New dates: Wed 3 Mar 2027 to Sat 6 Mar 2027")
    expect not email.contains("isle@") and not email.contains("Isle")
  })
}

test "a later farmer isn't emailed if a wait that was already there takes up the delay" {
  with_server(() => {
    (ann, since) = (contractor("ann"), checkpoint())
    path = plan_run(ann, [farm("Glen", 50), farm("Hill", 20), farm("Isle", 50)])

    // Isle is too wet until the 4th, so the gang has time in hand when Hill is held up too.
    _ = ann.post("{path}/rain", `{"date":"2027-03-01","farms":[3]}`)
    _ = ann.post("{path}/rain", `{"date":"2027-03-02","farms":[3]}`)
    _ = ann.post("{path}/rain", `{"date":"2027-03-01","farms":[2]}`)
    wait(1m)
    expect counts(since) == [0, 1, 2]
  })
}

test "when the farmer and the gang boss report the same rain, it's emailed once" {
  with_server(() => {
    (ann, since) = (contractor("ann"), checkpoint())
    path = plan_run(ann)
    simulate(only: [], () => {
      _ = tasks.map_index(2, _ => ann.post("{path}/rain", `{"date":"2027-03-02"}`))
      wait(5s)
    })

    expect counts(since) == [1, 1, 1]
  })
}

test "whatever fails, each farmer gets their email, and any second copy has the same id" {
  set_time_limit(5m)
  with_server(() => {
    (ann, since) = (contractor("ann"), checkpoint())
    path = plan_run(ann)
    retrying = ann.with_header("idempotency-key", "rain")
    simulate(() => {
      _ = retrying.post("{path}/rain", `{"date":"2027-03-04","farms":[2]}`)
      wait(1s)
    })

    expect retrying.post("{path}/rain", `{"date":"2027-03-04","farms":[2]}`).status() == 201
    wait(30m, jumps: 30)
    expect inbox(since, "glen").is_empty()
    for name in ["hill", "isle"] {
      expect Set.of(inbox(since, name).map(email => email.header("message-id"))).size == 1
    }
  })
}
