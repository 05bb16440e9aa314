// The whole week, and every way of changing it. Other files can't write its fields, so `move` is
// the only thing that changes a lesson's period.
import json { Json }
import ./chain { Chain, follow }
import ./lesson { Lesson, LessonId, are_side_by_side, clash, compete }
import ./school { Teacher }
import ./week { Period }

pub data TimeOff { teacher: Teacher, period: Period }

pub type Timetable { pub readonly lessons: List<Lesson>, pub readonly time_off: List<TimeOff> }
  // Electives that are taught side by side are never parted.
  claim blocks_are_together(@lessons)
  // These cover any way of changing the week that's added later, too.
  claim every method { @lessons.size == old @lessons.size }
  claim every method except [set_time_off] { @time_off == old @time_off }
  claim every method {
    every id, was in old @lessons { @lessons[id].block == was.block }
  }
  claim every method except [move] {
    every id, was in old @lessons { @lessons[id].period == was.period }
  }

pub Timetable is Json

// Why a chain is refused. `carried_clash` is for two lessons that already clash, and would both
// move, to clash again in the other period.
pub type Obstacle = pinned(LessonId) | time_off(LessonId) | carried_clash(LessonId, LessonId)

fn blocks_are_together(lessons: [Lesson]) -> Bool {
  lessons.all(a => lessons.all(b => a.period == b.period or not are_side_by_side(a, b)))
}

// This is spelled out afresh, since the type's claim and `of` share `blocks_are_together`.
pub proof fn electives_share_a_period(week: Timetable) {
  claim every a in week.lessons {
    every b in week.lessons {
      a.block is none or a.block != b.block or a.period == b.period
    }
  }
}

// Returns none if a block of electives is spread over several periods.
pub fn Timetable.of(take lessons: List<Lesson>, take time_off: List<TimeOff>) -> Timetable? {
  claim (result is none) == not blocks_are_together(lessons)
  claim if result is some(week) { week.lessons == lessons and week.time_off == time_off }

  if not blocks_are_together(lessons) { return none }
  Timetable { lessons, time_off }
}

pub fn Timetable.is_off(self, teacher: Teacher, period: Period) -> Bool {
  claim result == any off in @time_off { off.teacher == teacher and off.period == period }

  @time_off.has(TimeOff { teacher, period })
}

// The first thing along the chain that stops it, if there is one.
pub fn Timetable.obstacle_to(self, chain: Chain) -> Obstacle? {
  require every id in chain.members { id < @lessons.size }
  claim (result is none) == @is_clear(chain)
  claim if result is some(obstacle) { @is_culprit(obstacle, chain) }

  for id in chain.members {
    if @obstacle_at(id, chain) is some(obstacle) { return obstacle }
  }

  none
}

// What stops one member of the chain from changing sides.
pub fn Timetable.obstacle_at(self, id: LessonId, chain: Chain) -> Obstacle? {
  require chain.members.has(id)
  require every other in chain.members { other < @lessons.size }
  claim (result is none) == @is_free_to_move(id, chain)
  claim if result is some(obstacle) { @is_culprit(obstacle, chain) and obstacle.stops(id) }

  member = @lessons[id]
  if member.is_pinned { return :pinned(id) }
  if @is_off(member.teacher, chain.opposite(member.period)) { return :time_off(id) }
  rival = try chain.members.first_where(other => other != id and clash(member, @lessons[other]))
  :carried_clash(id, rival)
}

pub spec fn Timetable.is_clear(self, chain: Chain) -> Bool {
  every id in chain.members { @is_free_to_move(id, chain) }
}

pub spec fn Timetable.is_free_to_move(self, id: LessonId, chain: Chain) -> Bool {
  not @is_culprit(:pinned(id), chain)
    and not @is_culprit(:time_off(id), chain)
    and every other in chain.members { not @is_culprit(:carried_clash(id, other), chain) }
}

pub spec fn Obstacle.stops(self, id: LessonId) -> Bool {
  match self {
    :pinned(stopped) | :time_off(stopped) | :carried_clash(stopped, _) => stopped == id
  }
}

pub spec fn Timetable.is_culprit(self, obstacle: Obstacle, chain: Chain) -> Bool {
  match obstacle {
    :pinned(id) => chain.members.has(id) and @lessons[id].is_pinned
    :time_off(id) =>
      chain.members.has(id) and @is_off(@lessons[id].teacher, chain.opposite(@lessons[id].period))
    :carried_clash(a, b) =>
      a != b and chain.members.has(a) and chain.members.has(b) and clash(@lessons[a], @lessons[b])
  }
}

// Moves a lesson, along with its whole chain. The chain is followed here and not passed in, so it
// can't be one that was worked out for an earlier timetable.
pub fn Timetable.move(edit self, start: LessonId, to: Period) fails Obstacle {
  require start < @lessons.size
  spec before = old @lessons
  spec followed = follow(before, start, to)
  claim succeeds == (old self).is_clear(followed)
  claim if fails { identical(self, old self) } else { @lessons[start].period == to }

  // The culprit that's named really is one, and it's the one that an alternative shows.
  claim if fails culprit {
    (old self).is_culprit(culprit, followed) and (old self).obstacle_to(followed) == culprit
  }

  // The members swap sides, and nothing else changes.
  claim every id, was in before {
    if succeeds and followed.members.has(id) {
      @lessons[id] == Lesson { ..was, period: followed.opposite(was.period) }
    } else {
      @lessons[id] == was
    }
  }

  claim every id, was in before {
    if @lessons[id].period != was.period { not was.is_pinned and @can_be_taught(id) }
  }

  chain = follow(@lessons, start, to)
  if @obstacle_to(chain) is some(obstacle) { fail obstacle }
  @lessons = chain.applied_to(@lessons)
}

// The lesson's teacher is in school, and nobody else wants its teacher, room or pupils. This is
// spelled out afresh, so that a slip in `clash` or `overlaps` would break the proof of `move`.
pub spec fn Timetable.can_be_taught(self, id: LessonId) -> Bool {
  it = @lessons[id]
  (every off in @time_off { off.teacher != it.teacher or off.period != it.period })
    and every other_id, other in @lessons {
      if other_id != id and other.period == it.period { can_share_a_period(it, other) }
    }
}

// Nor does `compete` see a conflict where there's none, which would lengthen chains for nothing.
pub proof fn competing_is_exact(a: Lesson, b: Lesson) {
  claim compete(a, b) != can_share_a_period(a, b)
  claim clash(a, b) == (a.period == b.period and not can_share_a_period(a, b))
}

pub spec fn can_share_a_period(a: Lesson, b: Lesson) -> Bool {
  a.teacher != b.teacher and a.room != b.room and have_different_pupils(a, b)
}

spec fn have_different_pupils(a: Lesson, b: Lesson) -> Bool {
  a.class.year != b.class.year
    or (a.class != b.class and not a.class.is_mixed and not b.class.is_mixed)
    or (a.block is not none and a.block == b.block)
}

// Changes a lesson's subject, class, teacher, room or pin. It keeps its period and its block.
pub fn Timetable.revise(edit self, id: LessonId, wanted: Lesson) {
  require id < @lessons.size
  claim every other, was in old @lessons {
    @lessons[other]
      == if other == id { Lesson { ..wanted, period: was.period, block: was.block } } else { was }
  }

  @lessons[id] = Lesson { ..wanted, period: @lessons[id].period, block: @lessons[id].block }
}

pub fn Timetable.set_time_off(edit self, teacher: Teacher, periods: [Period], is_off: Bool) {
  claim identical(@lessons, old @lessons)
  claim every off: TimeOff {
    @time_off.has(off)
      == if off.teacher == teacher and periods.has(off.period) {
        is_off
      } else {
        (old @time_off).has(off)
      }
  }

  @time_off.retain(off => off.teacher != teacher or not periods.has(off.period))
  if is_off {
    @time_off.append(periods.map(period => TimeOff { teacher, period }))
  }
}
