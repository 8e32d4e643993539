test "a letter that an earlier release saved keeps its text when it's passed on" {
  var outbox = Outbox(), tx = saved_state.fake_tx("ann", Moment.epoch())
  letter = Letter { to: "hil@example.com", subject: "Rain", text: "New dates" }
  id = LetterId { contractor: "ann", run_id: "0", address: letter.to, revision: 1 }
  outbox.entries.insert(id.key(), Entry { letter, posted_at: tx.now })
  expect outbox.get(id)?.letter == letter

  outbox.pass_on(edit tx, "0", letter.to, "hill@example.com", 2)
  passed = Letter { ..letter, to: "hill@example.com" }
  expect outbox.get(id) is none and outbox.get(LetterId { ..id, turn: 2 })?.letter == passed
  expect outbox.page("ann", "0", "").items.map(entry => entry.letter) == [passed]
}
