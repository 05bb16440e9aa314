// Why "shortest first" is worth having: a chain moves no lesson that could have stayed. What a swap
// has to achieve is said here without `forces` or its helpers, so a slip there breaks these proofs.
import ./chain { follow, forces }
import ./lesson { Lesson, LessonId }
import ./timetable { Timetable, can_share_a_period }
import ./week { Period }

// Whether giving each lesson its entry in `periods` gets `start` to `to`, by swapping lessons
// between those two periods, with no block parted and no new clash. Pins and time off aren't asked
// about, since heeding them could only rule out more swaps.
pub spec fn is_workable_swap(
  periods: [Period],
  lessons: [Lesson],
  start: LessonId,
  to: Period,
) -> Bool {
  from = lessons[start].period
  periods.size == lessons.size
    and periods[start] == to
    and (every id, it in lessons {
      if it.period == from or it.period == to { periods[id] == from or periods[id] == to }
    })
    and every a, first in lessons {
      every b, second in lessons {
        if periods[a] == periods[b] {
          first.period == second.period or can_share_a_period(first, second)
        } else {
          first.block is none or first.block != second.block
        }
      }
    }
}

// Any swap that works moves every lesson in the chain.
pub proof fn no_member_could_stay(
  periods: [Period],
  lessons: [Lesson],
  start: LessonId,
  to: Period,
) {
  require start < lessons.size and to != lessons[start].period
  require is_workable_swap(periods, lessons, start, to)
  claim if follow(lessons, start, to) returns chain {
    every id in chain.members { periods[id] != lessons[id].period }
  }

  if follow(lessons, start, to) returns chain {
    first_members_move(periods, lessons, chain.members, to, chain.members.size)
  }
}

// By induction along the chain, since each member is forced by an earlier one that has to move.
proof fn first_members_move(
  periods: [Period],
  lessons: [Lesson],
  members: [LessonId],
  to: Period,
  count: Size,
) {
  require 0 < count <= members.size and every id in members { id < lessons.size }

  spec from = lessons[members[0]].period

  require from != to and is_workable_swap(periods, lessons, members[0], to)
  require every id in members { lessons[id].period == from or lessons[id].period == to }
  require every later in 1..members.size {
    any earlier in 0..later {
      forces(lessons[members[earlier]], lessons[members[later]], from, to)
    }
  }

  claim every at in 0..count { periods[members[at]] != lessons[members[at]].period }

  if count > 1 { first_members_move(periods, lessons, members, to, count - 1) }
}

// The chain itself is such a swap, so it's the shortest, and the lemma above isn't an empty one.
pub proof fn the_chain_is_workable(week: Timetable, start: LessonId, to: Period) {
  require start < week.lessons.size
  claim if follow(week.lessons, start, to) returns chain {
    is_workable_swap(chain.applied_to(week.lessons).map(it => it.period), week.lessons, start, to)
  }
}
