// A timetable that's being worked on, with the versions that Undo and Redo bring back.
import extra/undo
import ./timetable { Timetable }

const most_steps = 1000

// `change` says what was done to reach this version.
pub data Version { week: Timetable, change: Text }

pub type Revisions { pub readonly current: Version, history: undo.History<Version> }
  claim @history.max_steps == most_steps

pub fn Revisions.new(take week: Timetable) -> Revisions {
  claim identical(result.current.week, week) and not result.can_undo() and not result.can_redo()

  Revisions {
    current: Version { week, change: "" },
    history: undo.History<Version>.new(most_steps),
  }
}

pub fn Revisions.can_undo(self) -> Bool { @history.can_undo() }

pub fn Revisions.can_redo(self) -> Bool { @history.can_redo() }

pub fn Revisions.advance(edit self, take week: Timetable, change: Str) {
  claim identical(@current.week, week) and @current.change == change
  claim @can_undo() and not @can_redo()

  @history.record(replace(edit @current, Version { week, change }))
}

pub fn Revisions.undo(edit self) {
  claim if old @can_undo() { @can_redo() } else { identical(self, old self) }

  @history.undo(edit @current)
}

pub fn Revisions.redo(edit self) {
  claim if old @can_redo() { @can_undo() } else { identical(self, old self) }

  @history.redo(edit @current)
}

// A claim can't make a call that edits, so it uses these two.
pub fn Revisions.advanced(take self, week: Timetable, change: Str) -> Revisions {
  @advance(week, change)
  self
}

pub fn Revisions.undone(take self) -> Revisions {
  @undo()
  self
}
