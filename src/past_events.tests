fn at(position: Int) -> Trigger { Trigger { position, label: "" } }

test "the latest event is found, whatever order they came in" {
  var past = PastEvents()
  expect not past.has_any_in(0, 9)
  for position in [2, 5, 3] { past.add(at(position)) }
  expect past.has_any_in(5, 9) and not past.has_any_in(6, 9)
}

test "a closed-out event is found in just the ranges that include it, even once it's folded" {
  var past = PastEvents()
  for position in [4, 9] { past.add_closed_out(at(position)) }

  (last, kept) = each((3, 2), (4, 1))
  past.fold_through(last)
  expect past.closed_out.size == kept
  expect past.has_any_in(4, 8) and past.has_any_in(5, 9)
  expect not past.has_any_in(5, 8)
}

test "removing a closed-out event leaves another label's at the same position" {
  var past = PastEvents()
  past.add_closed_out(at(4))
  past.remove(Trigger { position: 4, label: "door" })
  expect past.has_any_in(4, 4)
  past.remove(at(4))
  expect not past.has_any_in(4, 4)
}
