// A run of chains, and the week that it would leave. It only grows by `add`, which moves a chain
// just as Move does, so these claims hold however the chains were chosen.
import ./chain { Chain, follow }
import ./lesson { Lesson, LessonId }
import ./problems { flagged_in }
import ./repeats { Repeat, names_every_repeat, repeats_gained }
import ./timetable { Obstacle, Timetable }
import ./week { Period }

// A chain, with the week as it is at its turn. One that fixes nothing makes room for the next.
pub data Stage { week: Timetable, chain: Chain, fixed: List<LessonId> }

pub type Plan {
  pub readonly before: Timetable,
  pub readonly stages: List<Stage>,
  pub readonly after: Timetable,
}
  claim every method { identical(@before, old @before) }
  // Each chain could be accepted by hand, in the week that the earlier ones leave.
  claim identical(@before, if @stages.is_empty() { @after } else { @stages[0].week })
  claim every at, stage in @stages {
    stage.leads_to(if at + 1 < @stages.size { @stages[at + 1].week } else { @after })
  }
  // Only periods change, and never a pinned lesson's.
  claim @after.lessons.size == @before.lessons.size and @after.time_off == @before.time_off
  claim every stage in @stages {
    stage.week.lessons.size == @before.lessons.size
      and stage.week.time_off == @before.time_off
      and every id in stage.chain.members { id < @before.lessons.size }
  }
  claim every id, was in @before.lessons {
    @after.lessons[id] == Lesson { ..was, period: @after.lessons[id].period }
      and (not was.is_pinned or @after.lessons[id].period == was.period)
  }
  // A lesson that's in none of the chains stays where it is.
  claim every id, was in @before.lessons {
    @after.lessons[id] == was or @stages.any(stage => stage.chain.members.has(id))
  }
  // No lesson becomes flagged, and none that's moved ends flagged, even if it's moved back.
  claim every id, was in @before.lessons {
    if @before.can_be_taught(id)
        or @after.lessons[id].period != was.period
        or @stages.any(stage => stage.chain.members.has(id)) {
      @after.can_be_taught(id)
    }
  }

pub spec fn Stage.leads_to(self, next: Timetable) -> Bool {
  not @chain.members.is_empty()
    and @chain.members[0] < @week.lessons.size
    and @chain == follow(@week.lessons, @chain.members[0], @chain.to)
    and @chain.to != @chain.from
    and @week.is_clear(@chain)
    and next.lessons == @chain.applied_to(@week.lessons)
    and next.time_off == @week.time_off
}

pub fn Plan.new(week: Timetable) -> Plan {
  claim identical(result.before, week) and result.stages.is_empty()

  Plan { before: week, stages: [], after: week }
}

pub fn Plan.add(edit self, start: LessonId, to: Period) fails Obstacle {
  require start < @after.lessons.size and to != @after.lessons[start].period
  claim succeeds == (old @after).is_clear(follow((old @after).lessons, start, to))
  claim if fails { identical(self, old self) } else { @after.lessons[start].period == to }

  var next = @after
  next.move(start, to)
  chain = follow(@after.lessons, start, to)
  fixed = fixed_between(@after, next)
  @stages.push(Stage { week: replace(edit @after, next), chain, fixed })
}

// The week that this many of the chains leave.
pub fn Plan.week_after(self, count: Int) -> read Timetable {
  if count < @stages.size { @stages[count].week } else { @after }
}

pub fn Plan.fixed(self) -> List<LessonId> { fixed_between(@before, @after) }

fn fixed_between(before: Timetable, after: Timetable) -> List<LessonId> {
  require after.lessons.size == before.lessons.size
  claim every id in 0..before.lessons.size {
    result.has(id) == (not before.can_be_taught(id) and after.can_be_taught(id))
  }

  left = flagged_in(after)
  flagged_in(before).filter(id => not left.has(id))
}

// The lessons that end in another period.
pub fn moved_between(before: [Lesson], after: [Lesson]) -> List<LessonId> {
  require after.size == before.size
  claim every id in result { id < before.size }
  claim every id, was in before { result.has(id) == (after[id].period != was.period) }
  claim result.all_distinct(id => id)

  var found = List<LessonId>()
  for id, was in before {
    if after[id].period != was.period { found.push(id) }
  }

  found
}

pub fn Plan.moved(self) -> List<LessonId> {
  claim every id in result { id < @before.lessons.size }
  claim every id, was in @before.lessons { result.has(id) == (@after.lessons[id] != was) }
  claim result.all_distinct(id => id)

  moved_between(@before.lessons, @after.lessons)
}

pub fn Plan.repeats(self) -> List<Repeat> {
  claim names_every_repeat(result, @before.lessons, @after.lessons)

  repeats_gained(@before.lessons, @after.lessons, @moved())
}
