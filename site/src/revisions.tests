import ./examples { short_chain, week_of }
import ./lesson { Lesson }

type Act = change | undo | redo

// No two of these have the same week.
fn numbered(number: Int) -> Version {
  Version { week: week_of([Lesson { ..short_chain[0], block: number }]), change: "{number}" }
}

test "any mix of changes, undos and redos agrees with a list and a place in it" (acts: [Act; 30]) {
  var revisions = Revisions(numbered(0).week)
  var timeline: List<Version> = [Version { ..numbered(0), change: "" }], place = 0
  for at, act in acts {
    match act {
      :change => {
        next = numbered(at + 1)
        revisions.advance(next.week, next.change)
        timeline = timeline[..place + 1] + [next]
        place += 1
      }
      :undo => {
        revisions.undo()
        place = max(place - 1, 0)
      }
      :redo => {
        revisions.redo()
        place = min(place + 1, timeline.size - 1)
      }
    }

    expect revisions.current == timeline[place]
    expect revisions.can_undo() == (place > 0)
    expect revisions.can_redo() == (place < timeline.size - 1)
  }
}

test "past 1,000 steps, only the oldest are forgotten" {
  var revisions = Revisions(numbered(0).week)
  for number in 1..=1005 { revisions.advance(numbered(number).week, "{number}") }
  for number in reverse 5..1005 {
    revisions.undo()
    expect revisions.current == numbered(number)
  }

  expect not revisions.can_undo()
}

test "a plan is one step, and is only accepted in the week that it was made for" {
  start = week_of(short_chain)
  var revisions = Revisions(start), plan = Plan(start)
  expect not revisions.accept(plan, "Empty") and not revisions.can_undo()
  plan.add(0, :tue1)
  plan.add(5, :wed1)
  expect revisions.accept(plan, "Planned") and revisions.current.week == plan.after
  expect not revisions.accept(plan, "Stale") and revisions.current.change == "Planned"
  revisions.undo()
  expect revisions.current.week == start and not revisions.can_undo()
}
