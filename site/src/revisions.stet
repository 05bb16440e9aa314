// A timetable that's being worked on, with the versions that Undo and Redo bring back.
import extra/undo
import ./timetable { Timetable }

// `change` says what was done to reach this version.
pub data Version { week: Timetable, change: Text }

pub type Revisions { pub readonly current: Version, history: undo.History<Version> }
  claim @history.max_steps > 0

pub fn Revisions.new(take week: Timetable) -> Revisions {
  Revisions { current: Version { week, change: "" }, history: undo.History<Version>.new() }
}

pub fn Revisions.can_undo(self) -> Bool { @history.can_undo() }

pub fn Revisions.can_redo(self) -> Bool { @history.can_redo() }

pub fn Revisions.advance(edit self, take week: Timetable, change: Str) {
  claim identical(@current.week, week)

  @history.record(replace(edit @current, Version { week, change }))
}

pub fn Revisions.undo(edit self) { @history.undo(edit @current) }

pub fn Revisions.redo(edit self) { @history.redo(edit @current) }

// However many lessons a change moves, one undo brings them all back.
pub proof fn one_undo_is_enough(start: Revisions, changed: Timetable, change: Str) {
  claim identical(after_undo(start, changed, change), start.current.week)
}

fn after_undo(take revisions: Revisions, changed: Timetable, change: Str) -> Timetable {
  revisions.advance(changed, change)
  revisions.undo()
  revisions.current.week
}
