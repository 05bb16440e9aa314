// A plan with some of its chains left out. The rest are added to a new Plan, so all that's claimed
// of a plan holds for them too.
import ./chain { follow, forces }
import ./plan { Plan, Stage }
import ./timetable { Timetable }

// `plan` has just the ticked chains, and `ticked` their positions in the whole plan.
pub data Selection { plan: Plan, ticked: List<Size> }

// A later chain may rely on one that's left out, and is then left out too.
pub fn select(whole: Plan, left_out: [Size]) -> Selection {
  claim identical(result.plan.before, whole.before)

  // It has the ticked chains in their order, and no other. None of them was left out.
  claim result.plan.stages.size == result.ticked.size
  claim every turn in 1..result.ticked.size { result.ticked[turn - 1] < result.ticked[turn] }
  claim every turn, at in result.ticked {
    at < whole.stages.size
      and not left_out.has(at)
      and result.plan.stages[turn].chain == whole.stages[at].chain
      and is_unchanged_in(whole.stages[at], result.plan.stages[turn].week)
  }

  // No other chain is dropped, unless it could no longer be made as it was planned.
  claim every at, stage in whole.stages {
    result.ticked.has(at) or left_out.has(at) or not is_unchanged_in(stage, result.week_at(at))
  }

  claim if left_out.is_empty() { identical(result.plan, whole) }

  // A lesson that's in no ticked chain stays where it is.
  claim every id, was in whole.before.lessons {
    result.plan.after.lessons[id] == was
      or result.ticked.any(at => whole.stages[at].chain.members.has(id))
  }

  if left_out.is_empty() {
    return Selection { plan: whole, ticked: List.filled_by(whole.stages.size, at => at) }
  }

  var plan = Plan(whole.before), ticked = List<Size>()
  for at, stage in whole.stages {
    if left_out.has(at) or not is_unchanged_in(stage, plan.after) { continue }
    plan.add(stage.chain.members[0], stage.chain.to) catch _ {
      panic("an unchanged chain is still clear")
    }

    ticked.push(at)
  }

  Selection { plan, ticked }
}

// Whether the chain would move the same lessons between the same periods in this other week.
fn is_unchanged_in(stage: Stage, week: Timetable) -> Bool {
  chain = stage.chain
  chain.members.all(id => week.lessons[id] == stage.week.lessons[id])
    and follow(week.lessons, chain.members[0], chain.to) == chain
}

// The week that the ticked chains before this position leave.
fn Selection.week_at(self, at: Size) -> read Timetable {
  turn = @ticked.count(earlier => earlier < at)
  if turn < @plan.stages.size { @plan.stages[turn].week } else { @plan.after }
}

// The left-out chains that this one can't be made without. Each would have fetched one of its
// lessons, or taken another out of its way.
pub fn Selection.needed_by(self, at: Size, whole: Plan) -> List<Size> {
  chain = whole.stages[at].chain
  planned = whole.stages[at].week.lessons
  var needed = List<Size>()
  for id, it in @week_at(at).lessons {
    if it == planned[id] { continue }
    is_in_the_way = chain.members.any(member => forces(planned[member], it, chain.from, chain.to))
    if not is_in_the_way and not chain.members.has(id) { continue }
    mover = whole.stages[..at].find_last_where(
      stage => stage.chain.members.has(id) and stage.week.lessons[id] == it
    ) else panic("the whole plan moved the lesson on from here")
    if not needed.has(mover) { needed.push(mover) }
  }

  needed.sorted()
}

// All of the whole plan's stages, with each ticked one as it now is, since it may fix other
// lessons.
pub fn Selection.listed(self, whole: Plan) -> List<Stage> {
  var stages = whole.stages
  for turn, at in @ticked { stages[at] = @plan.stages[turn] }
  stages
}
