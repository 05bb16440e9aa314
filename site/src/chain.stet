// Following a move between two periods to its end. The lesson that moves displaces those that it
// competes with, they go back the other way and displace others, and so on. Timetablers and graph
// colorers know this as a Kempe chain.
import ./lesson { Lesson, LessonId, are_side_by_side, compete }
import ./week { Period }

// `members` are the lessons that swap sides, in the order that they were reached.
pub data Chain { from: Period, to: Period, members: List<LessonId> }

// Where a member that's now in `period` will go.
pub fn Chain.opposite(self, period: Period) -> Period {
  claim if period == @from { result == @to }
  claim if period == @to { result == @from }

  if period == @from { @to } else { @from }
}

pub fn Chain.applied_to(self, lessons: [Lesson]) -> List<Lesson> {
  List.filled_by(lessons.size, id => {
    was = lessons[id]
    if @members.has(id) { Lesson { ..was, period: @opposite(was.period) } } else { was }
  })
}

// Whether `other` has to swap sides too, if `mover` does.
pub fn forces(mover: Lesson, other: Lesson, from: Period, to: Period) -> Bool {
  if other.period == mover.period { return are_side_by_side(mover, other) }
  (other.period == from or other.period == to) and compete(mover, other)
}

pub fn follow(lessons: [Lesson], start: LessonId, to: Period) -> Chain {
  require start < lessons.size
  claim terminates
  claim never panics
  spec from = lessons[start].period
  claim result.from == from and result.to == to and result.members.first() == start
  claim every id in result.members {
    id < lessons.size and (lessons[id].period == from or lessons[id].period == to)
  }

  // The chain is followed to its end.
  claim every id in result.members {
    every other in 0..lessons.size {
      if forces(lessons[id], lessons[other], from, to) { result.members.has(other) }
    }
  }

  // No lesson is in it twice, or without being forced by an earlier one.
  claim result.members.all_distinct(id => id)

  claim every later in 1..result.members.size {
    any earlier in 0..later {
      forces(lessons[result.members[earlier]], lessons[result.members[later]], from, to)
    }
  }

  origin = lessons[start].period
  var members: List<LessonId> = [start]
  var followed = 0
  while followed < members.size {
    decreases lessons.size - followed

    // No lesson joins twice, so there can't be more members than lessons.
    proof pigeonhole_in_range(members, id => id, 0, lessons.size)
    mover = lessons[members[followed]]
    for id, other in lessons {
      if forces(mover, other, origin, to) and not members.has(id) { members.push(id) }
    }

    followed += 1
  }

  Chain { from: origin, to, members }
}
