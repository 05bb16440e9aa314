// Every other period that a lesson could go to, and what that would take.
import ./chain { Chain, follow }
import ./lesson { LessonId }
import ./timetable { Obstacle, Timetable }
import ./week { Period }

pub data Alternative { chain: Chain, obstacle: Obstacle? }

pub fn Alternative.is_refused(self) -> Bool { @obstacle is not none }

pub fn Alternative.length(self) -> Size { @chain.members.size }

// Chains of the same length stay in the order of the week.
pub fn alternatives_for(week: Timetable, id: LessonId) -> List<Alternative> {
  require id < week.lessons.size
  claim every period in Period.all {
    result.any(it => it.chain.to == period) == (period != week.lessons[id].period)
  }

  claim result.all_distinct(it => it.chain.to)
  claim every it in result { it.chain == follow(week.lessons, id, it.chain.to) }
  claim every it in result { it.chain.members.all(member => member < week.lessons.size) }
  claim every it in result { it.is_refused() == not week.is_clear(it.chain) }

  // The culprit that's named really is one, and it's the one that a move would fail with.
  claim every it in result {
    if it.obstacle is some(culprit) { week.is_culprit(culprit, it.chain) }
  }

  claim every it in result { it.obstacle == week.obstacle_to(it.chain) }

  // Those that can be accepted come first, and the shortest of them leads.
  claim every later in 1..result.size {
    if not result[later].is_refused() {
      not result[later - 1].is_refused()
        and result[later - 1].chain.members.size <= result[later].chain.members.size
    }
  }

  var found = List<Alternative>()
  for at, period in Period.all {
    invariant every it in found {
      Int(it.chain.to) < at and it.chain.to != week.lessons[id].period
    }

    if period == week.lessons[id].period { continue }
    chain = follow(week.lessons, id, period)
    found.push(Alternative { obstacle: week.obstacle_to(chain), chain })
  }

  found.sort_by(it => (it.is_refused(), it.length()))
  found
}
