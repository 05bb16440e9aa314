// Choosing a plan's chains, a turn at a time. Each turn fixes a lesson and flags none, so the turns
// run out.
import ./chain { Chain, follow }
import ./lesson { Lesson, LessonId }
import ./plan { Plan, moved_between }
import ./problems { flagged_in }
import ./repeats { repeats_gained }
import ./timetable { Timetable }
import ./week { Period }

// One chain, or two in a row. The last starts at a flagged lesson.
data Turn { chains: List<Chain> }

fn Turn.length(self) -> Int { @chains.sum(chain => chain.members.size) }

fn Turn.repeat_count(self, week: Timetable) -> Size {
  var after = week.lessons
  for chain in @chains {
    invariant after.size == week.lessons.size
      and every id, was in week.lessons { after[id] == Lesson { ..was, period: after[id].period } }

    after = chain.applied_to(after)
  }

  repeats_gained(week.lessons, after, moved_between(week.lessons, after)).size
}

pub fn plan_for(week: Timetable) -> Plan {
  claim identical(result.before, week)

  var plan = Plan(week)
  loop {
    turn = next_turn(plan.after) else return plan
    for chain in turn.chains {
      plan.add(chain.members[0], chain.to) catch _ { panic("a turn's chains are clear") }
    }
  }
}

fn next_turn(week: Timetable) -> Turn? {
  flagged = flagged_in(week)
  if flagged.is_empty() { return none }
  var turns = clear_chains(week, flagged, Period.all).map(chain => Turn { chains: [chain] })
  if turns.is_empty() { turns = turns_that_make_room(week, flagged) }
  least = try turns.map(turn => turn.length()).min()
  turns.filter(turn => turn.length() == least).min_by(turn => turn.repeat_count(week))
}

// These include all the shortest. No flagged lesson has a chain yet, so the first chain leaves the
// same lessons flagged, and the second has to use one of the two periods that it changed.
fn turns_that_make_room(week: Timetable, flagged: [LessonId]) -> List<Turn> {
  everything: List<LessonId> = List.filled_by(week.lessons.size, id => id)
  var turns = List<Turn>(), least = Int.max_value()
  for first in clear_chains(week, everything, Period.all).sorted_by(it => it.members.size) {
    if first.members.size >= least { break }
    var next = week
    next.move(first.members[0], first.to) catch _ { panic("the first chain is clear") }
    for second in clear_chains(next, flagged, [first.from, first.to]) {
      turn = Turn { chains: [first, second] }
      least = min(least, turn.length())
      turns.push(turn)
    }
  }

  turns
}

// The chains that could be accepted, move one of `starts`, and have an end in one of `periods`.
// A chain is the same from whichever member it's followed, so each is followed once.
fn clear_chains(week: Timetable, starts: [LessonId], periods: [Period]) -> List<Chain> {
  var found = List<Chain>(), tried = List.filled(week.lessons.size, [false; Period.all.size])
  for id in starts {
    from = week.lessons[id].period
    for to in Period.all {
      if to == from or tried[id][Int(to)] or not (periods.has(from) or periods.has(to)) { continue }
      chain = follow(week.lessons, id, to)
      for member in chain.members {
        tried[member][Int(chain.opposite(week.lessons[member].period))] = true
      }

      if week.obstacle_to(chain) is none { found.push(chain) }
    }
  }

  found
}
