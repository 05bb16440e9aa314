// Proofs that Undo and Redo bring back the right week. The page runs none of this.
import ./revisions { Revisions, Version }
import ./timetable { Timetable }

// However many lessons a change moves, one undo brings them all back.
pub proof fn one_undo_is_enough(start: Revisions, changed: Timetable, change: Str) {
  claim identical(start.advanced(changed, change).undone().current, start.current)
}

// Any number of redos takes back as many undos, history and all.
pub fn undo_then_redo(edit revisions: Revisions, count: Size) {
  claim terminates
  claim identical(revisions, old revisions)

  if count == 0 or not revisions.can_undo() { return }
  revisions.undo()
  undo_then_redo(edit revisions, count - 1)
  revisions.redo()
}

pub fn redo_then_undo(edit revisions: Revisions, count: Size) {
  claim terminates
  claim identical(revisions, old revisions)

  if count == 0 or not revisions.can_redo() { return }
  revisions.redo()
  redo_then_undo(edit revisions, count - 1)
  revisions.undo()
}

// After a run of changes, as many undos bring back the version before them, and leave what could be
// undone then. This may start at any point in a longer run, so each undo on the way is right too.
// Returns false if the history filled up.
pub fn change_then_undo(edit revisions: Revisions, changes: [Version]) -> Bool {
  claim terminates
  claim if result { identical(revisions.current, old revisions.current) }
  claim if result { has_room(revisions) }
  claim if result { trimmed(revisions) == trimmed(old revisions) }

  if not has_room(revisions) { return false }
  first = changes.first() else return true
  revisions.advance(first.week, first.change)
  had_room = change_then_undo(edit revisions, changes[1..])
  revisions.undo()
  had_room
}

// extra/undo keeps its steps private, so the rest describe a history by how it behaves.

// Whether another change would forget no step. A test shows that this is so below 1,000 steps.
fn has_room(revisions: Revisions) -> Bool {
  trimmed(trimmed(revisions).undone()) == trimmed(revisions.undone())
}

// Forgets what could be redone, and also the oldest step if the history is full.
fn trimmed(take revisions: Revisions) -> Revisions {
  week = copy revisions.current.week
  revisions.advanced(week, "").undone()
}
