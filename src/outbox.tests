test "a letter that an earlier release saved keeps its text when it's passed on" {
  var outbox = Outbox(), tx = saved_state.fake_tx("ann", Moment.epoch())
  letter = Letter { to: "hil@example.com", subject: "Rain", text: "New dates" }
  job = Delivery { contractor: "ann", run_id: "0", written_to: letter.to, revision: 1 }
  outbox.entries.insert(job.key(), Entry { letter, posted_at: tx.now })
  expect outbox.get(job)?.letter == letter

  outbox.pass_on(edit tx, "0", letter.to, "hill@example.com", 2)
  passed = Letter { ..letter, to: "hill@example.com" }
  expect outbox.get(job) is none and outbox.get(Delivery { ..job, turn: 2 })?.letter == passed
  expect outbox.page("ann", "0", "").items.map(entry => entry.letter) == [passed]
}
