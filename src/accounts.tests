test "the positions of settled triggers don't pile up, and no pending one's is lost" {
  backlog = each(0, 1, 50)
  var accounts = Accounts()
  for position in 0..200 {
    accounts.admit(Trigger { position, label: "door" }, :pending)
    if position < backlog { continue }

    accounts.settle(Trigger { position: position - backlog, label: "door" }, :accepted)
    held = accounts.maybe_pending("door")
    expect held.size <= 2 * backlog
    for pending in position - backlog + 1..=position { expect held.has(pending) }
  }
}

test "nor do those of triggers that were far ahead when their recording ended" {
  var accounts = Accounts()
  for position in reverse 1000..1100 {
    accounts.admit(Trigger { position, label: "door" }, :pending)
    accounts.settle(Trigger { position, label: "door" }, :rejected(:after_end))
    expect accounts.maybe_pending("door").is_empty()
  }
}
