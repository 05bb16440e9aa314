// A timetable that's being worked on, with the versions that Undo and Redo bring back.
import extra/undo
import ./chain { follow }
import ./lesson { LessonId }
import ./plan { Plan }
import ./timetable { Obstacle, Timetable }
import ./week { Period }

const most_steps = 1000

// `change` says what was done to reach this version.
pub data Version { week: Timetable, change: Text }

pub type Revisions { pub readonly current: Version, history: undo.History<Version> }
  claim @history.max_steps == most_steps

pub fn Revisions.new(take week: Timetable) -> Revisions {
  claim identical(result.current.week, week) and not result.can_undo() and not result.can_redo()

  Revisions {
    current: Version { week, change: "" },
    history: undo.History<Version>.new(most_steps),
  }
}

pub fn Revisions.can_undo(self) -> Bool { @history.can_undo() }

pub fn Revisions.can_redo(self) -> Bool { @history.can_redo() }

pub fn Revisions.advance(edit self, take week: Timetable, change: Str) {
  claim identical(@current.week, week) and @current.change == change
  claim @can_undo() and not @can_redo()

  @history.record(replace(edit @current, Version { week, change }))
}

// Moves a lesson with its whole chain, as one change.
pub fn Revisions.move(edit self, start: LessonId, to: Period, change: Str) fails Obstacle {
  require start < @current.week.lessons.size
  spec before = old @current.week
  spec chain = follow(before.lessons, start, to)
  claim succeeds == before.is_clear(chain)
  claim if fails culprit {
    identical(self, old self) and before.obstacle_to(chain) == culprit
  }

  claim if succeeds {
    @current.week.lessons == chain.applied_to(before.lessons)
      and @current.week.time_off == before.time_off
  }

  claim if succeeds and to != before.lessons[start].period {
    every id, was in before.lessons { chain.members.has(id) == (@current.week.lessons[id] != was) }
  }

  // It adds just one step, so one undo restores the entire chain.
  claim if succeeds { identical(self, (old self).advanced(@current.week, change)) }
  claim if succeeds { identical(@undone().current.week, before) }

  var next = @current.week
  next.move(start, to)
  @advance(next, change)
}

// Takes a plan's final week, as one change. Returns false if the plan is empty or for another week.
pub fn Revisions.accept(edit self, plan: Plan, change: Str) -> Bool {
  spec before = old @current.week
  claim result == (plan.before == before and not plan.stages.is_empty())
  claim if not result { identical(self, old self) }

  // It adds just one step, so one undo restores the whole week.
  claim if result { identical(@current.week, plan.after) }
  claim if result { identical(self, (old self).advanced(plan.after, change)) }
  claim if result { identical(@undone().current.week, before) }

  if plan.before != @current.week or plan.stages.is_empty() { return false }
  @advance(plan.after, change)
  true
}

pub fn Revisions.undo(edit self) {
  claim if old @can_undo() { @can_redo() } else { identical(self, old self) }

  @history.undo(edit @current)
}

pub fn Revisions.redo(edit self) {
  claim if old @can_redo() { @can_undo() } else { identical(self, old self) }

  @history.redo(edit @current)
}

// A claim can't make a call that edits, so it uses these two.
pub fn Revisions.advanced(take self, week: Timetable, change: Str) -> Revisions {
  @advance(week, change)
  self
}

pub fn Revisions.undone(take self) -> Revisions {
  @undo()
  self
}
