fn at(position: Int, label: Str) -> Trigger { Trigger { position, label } }

test "triggers are settled in order of position, however they were reported" {
  var ledger = Ledger()
  for trigger in [at(9, "door"), at(4, "valve"), at(4, "door")] {
    expect ledger.admit(trigger, none) == :pending
  }

  expect ledger.first_position() == 4
  expect ledger.record_verdict(:accepted) == at(4, "door")
  expect ledger.pending() == [at(4, "valve"), at(9, "door")]
  expect ledger.accounts.labels() == ["door", "valve"]
}

test "each trigger is counted once, under its own label" {
  var ledger = Ledger()
  for position in 1..=3 { _ = ledger.admit(at(position, "door"), none) }
  expect ledger.admit(at(2, "door"), none) == :rejected(:duplicate)
  expect ledger.admit(at(0, "door"), :missing_reading) == :rejected(:missing_reading)
  _ = ledger.record_verdict(:accepted)
  _ = ledger.record_verdict(:rejected(:missing_reading))

  tally = ledger.accounts.tally("door")
  expect (tally.triggers, tally.accepted, tally.pending, tally.rejected) == (5, 1, 1, 3)
  expect tally.rejected_for(:duplicate) == 1 and tally.rejected_for(:missing_reading) == 2
  expect tally.rejected_for(:swing_too_large) == 0
  expect ledger.accounts.tally("valve").triggers == 0
}

test "closing out a label rejects each of its triggers once, and no other label's" {
  var ledger = Ledger()
  for trigger in [at(9, "door"), at(6, "valve"), at(4, "door")] { _ = ledger.admit(trigger, none) }

  (tally, outcomes) = ledger.close_out("door", last_due: 0)
  expect outcomes.map(it => it.trigger) == [at(4, "door"), at(9, "door")]
  expect (tally.triggers, tally.pending, tally.rejected_for(:closed_out)) == (2, 0, 2)

  expect ledger.close_out("door", last_due: 0).1.is_empty()
  expect ledger.pending() == [at(6, "valve")]
}

test "a closed-out trigger is still a neighbor, whether or not its wait would be over" {
  var ledger = Ledger()
  for trigger in [at(4, ""), at(6, "valve"), at(9, "")] { _ = ledger.admit(trigger, none) }
  _ = ledger.close_out("", last_due: each(3, 4))
  expect ledger.first_has_neighbor(4, 8) and ledger.first_has_neighbor(5, 9)
  expect not ledger.first_has_neighbor(5, 8)

  expect ledger.record_verdict(:accepted) == at(6, "valve")
  expect ledger.first_position() is none
}
