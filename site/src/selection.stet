// A plan with some of its chains left out. The rest are added to a new Plan, so all that's claimed
// of a plan holds for them too.
import ./chain { follow, forces }
import ./plan { Plan, Stage }
import ./timetable { Timetable }

// `plan` has just the ticked chains, and `ticked` their positions in the whole plan.
pub data Selection { plan: Plan, ticked: List<Size> }

// A later chain may rely on one that's left out, and is then left out too.
pub fn select(whole: Plan, left_out: [Size]) -> Selection {
  claim never panics
  claim identical(result.plan.before, whole.before)
  claim if left_out.is_empty() { identical(result.plan, whole) }

  // It has the ticked chains in their order, and no other. None of them was left out, and each
  // moves the same lessons between the same periods as in the whole plan.
  claim result.plan.stages.size == result.ticked.size
  claim every turn in 1..result.ticked.size { result.ticked[turn - 1] < result.ticked[turn] }
  claim every turn, at in result.ticked {
    at < whole.stages.size
      and not left_out.has(at)
      and result.plan.stages[turn].chain == whole.stages[at].chain
      and are_in_place(whole.stages[at], result.plan.stages[turn].week)
  }

  // No other chain is dropped, unless it could no longer be made as it was planned.
  claim every at, stage in whole.stages {
    every turn in 0..=result.ticked.size {
      week = result.plan.week_after(turn)
      if not left_out.has(at)
          and is_turn_of(at, turn, result.ticked)
          and are_in_place(stage, week) {
        if follow(week.lessons, stage.chain.members[0], stage.chain.to) returns followed {
          followed != stage.chain
        }
      }
    }
  }

  if left_out.is_empty() {
    return Selection { plan: whole, ticked: List.filled_by(whole.stages.size, at => at) }
  }

  var plan = Plan(whole.before), ticked = List<Size>()
  for at, stage in whole.stages {
    invariant identical(plan.before, whole.before) and plan.stages.size == ticked.size
    invariant every turn, earlier in ticked {
      earlier < at
        and not left_out.has(earlier)
        and plan.stages[turn].chain == whole.stages[earlier].chain
        and are_in_place(whole.stages[earlier], plan.stages[turn].week)
    }

    invariant every earlier in 0..at {
      every turn in 0..=ticked.size {
        dropped = whole.stages[earlier]
        week = plan.week_after(turn)
        if not left_out.has(earlier)
            and is_turn_of(earlier, turn, ticked)
            and are_in_place(dropped, week) {
          if follow(week.lessons, dropped.chain.members[0], dropped.chain.to) returns followed {
            followed != dropped.chain
          }
        }
      }
    }

    if left_out.has(at) { continue }
    chain = stage.chain
    prove stage.leads_to(whole.week_after(at + 1))
    if chain.members.any(id => plan.after.lessons[id] != stage.week.lessons[id]) { continue }
    if follow(plan.after.lessons, chain.members[0], chain.to) != chain { continue }
    prove plan.after.time_off == stage.week.time_off
    prove plan.after.is_clear(stage.chain)
    plan.add(chain.members[0], chain.to) catch _ { panic("an unchanged chain is still clear") }
    ticked.push(at)
  }

  Selection { plan, ticked }
}

// In this other week, the chain's lessons are where the whole plan had them at its turn.
spec fn are_in_place(stage: Stage, week: Timetable) -> Bool {
  every id in stage.chain.members { week.lessons[id] == stage.week.lessons[id] }
}

// This position isn't ticked, and has just `turn` of the ticked ones before it.
spec fn is_turn_of(at: Size, turn: Int, ticked: [Size]) -> Bool {
  (turn == 0 or ticked[turn - 1] < at) and (turn == ticked.size or at < ticked[turn])
}

// The left-out chains that this one can't be made without. Each would have fetched one of its
// lessons, or taken another out of its way.
pub fn Selection.needed_by(self, at: Size, whole: Plan) -> List<Size> {
  chain = whole.stages[at].chain
  planned = whole.stages[at].week.lessons
  var needed = List<Size>()
  for id, it in @plan.week_after(@ticked.count(earlier => earlier < at)).lessons {
    if it == planned[id] { continue }
    is_in_the_way = chain.members.any(member => forces(planned[member], it, chain.from, chain.to))
    if not is_in_the_way and not chain.members.has(id) { continue }
    mover = whole.stages[..at].find_last_where(
      stage => stage.chain.members.has(id) and stage.week.lessons[id] == it
    ) else panic("the whole plan moved the lesson on from here")
    if not needed.has(mover) { needed.push(mover) }
  }

  needed.sorted()
}

// All of the whole plan's stages, with each ticked one as it now is, since it may fix other
// lessons.
pub fn Selection.listed(self, whole: Plan) -> List<Stage> {
  var stages = whole.stages
  for turn, at in @ticked { stages[at] = @plan.stages[turn] }
  stages
}
