import ./examples { week_of }

test "the history has room, as the proofs mean it, until it holds 1,000 steps" {
  var revisions = Revisions(week_of([]))
  for number in 1..=1000 {
    expect has_room(revisions)
    revisions.advance(week_of([]), "{number}")
  }

  expect not has_room(revisions) and has_room(revisions.undone())
}
