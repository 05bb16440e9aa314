// The timetable that's being worked on. Every change is one step to undo, and is saved at once.
import storage
import extra/data_table/grid { Edit }
import widgets/dialog
import widgets/toasts
import ./chain { follow }
import ./lesson { Lesson, LessonId }
import ./plan { Plan }
import ./problems { Problem, problems_in }
import ./revisions { Revisions }
import ./rows { Row, edited, rows_of }
import ./sample { sample_week }
import ./saved_week { read_saved }
import ./school { Teacher }
import ./timetable { Timetable }
import ./week { Period }
import ./wording { lesson_count, lesson_name, move_summary, plan_summary, refusal }

live saved = storage.slot(
  "timetable",
  sample_week,
  from_text: text => read_saved(text, sample_week),
  on.outside_change: follow_other_tab(),
)

var versions = Revisions(@saved.value)

pub live week = @versions.current.week
pub live problems = problems_in(@week)
pub live rows = rows_of(@week, @problems, sample_week)
pub live is_save_unreadable = @saved.is_unreadable
pub live has_lost_work = @is_save_unreadable and @week == sample_week
pub live can_undo = @versions.can_undo()
pub live can_redo = @versions.can_redo()

// No change, undo or redo goes unsaved.
tested claim @saved.has_failed or @saved.value == @week

// The history starts again, or Undo would erase the other tab's work.
fn follow_other_tab() {
  @versions = Revisions(@saved.value)
  announce.stop()
}

// A tab that's frozen, or in the back/forward cache, doesn't hear of other tabs' saves. If this one
// has missed any, it catches up and returns false, since what was asked for suited the old week.
fn check_up_to_date() -> Bool {
  shown = copy @week
  @saved.read_again()
  if @week == shown { return true }
  toasts.show("The week had been changed in another tab. Check it, and try again.", kind: :warning)
  false
}

fn save() { @saved.set(@week) }

pub fn accept_chain(id: LessonId, to: Period) {
  if not check_up_to_date() or to == @week.lessons[id].period { return }
  followed = follow(@week.lessons, id, to)
  known = Set.of(@problems)
  @versions.move(id, to, move_summary(followed, @week.lessons)) catch obstacle {
    toasts.show(refusal(obstacle, followed, @week.lessons), kind: :error)
    return
  }

  save_and_announce(known)
}

// Returns false if the week is no longer the one that the plan was made for.
pub fn accept_plan(plan: Plan) -> Bool {
  if not check_up_to_date() { return false }
  known = Set.of(@problems)
  if not @versions.accept(plan, "Fixed {plan_summary(plan)}") { return false }
  save_and_announce(known)
  true
}

// A paste can edit many rows at once.
pub fn revise(edits: [Edit<Row>]) {
  var next = @week
  for it in edits {
    next.revise(it.before.id, edited(@week.lessons[it.before.id], it.before, it.after))
  }

  what = if edits is [only] {
    lesson_name(@week.lessons[only.before.id])
  } else {
    lesson_count(edits.size)
  }

  commit(next, "Edited {what}")
}

pub fn toggle_pin(id: LessonId) {
  was = @week.lessons[id]
  verb = if was.is_pinned { "Unpinned" } else { "Pinned" }
  var next = @week
  next.revise(id, Lesson { ..was, is_pinned: not was.is_pinned })
  commit(next, "{verb} {lesson_name(was)}")
}

// `when` names the periods, as in "Friday".
pub fn set_time_off(teacher: Teacher, periods: [Period], when: Str, is_off: Bool) {
  state = if is_off { "off" } else { "working" }
  var next = @week
  next.set_time_off(teacher, periods, is_off)
  commit(next, "Marked {teacher.label} as {state} on {when}")
}

pub action ask_to_start_over() {
  skip if running

  if not check_up_to_date() or @week == sample_week { return }
  is_sure = await dialog.confirm(
    "Go back to the original week?",
    detail: "All your changes will go, and Undo can't bring them back after a reload.",
    accept: "Discard my changes",
    is_destructive: true,
  )
  if is_sure { start_over() }
}

fn start_over() { commit(sample_week, "Went back to the original week") }

fn commit(take next: Timetable, change: Str) {
  if not check_up_to_date() or next == @week { return }
  known = Set.of(@problems)
  @versions.advance(next, change)
  save_and_announce(known)
}

// `known` are the problems that the week had before its latest change.
fn save_and_announce(known: Set<Problem>) {
  save()
  caused = @problems.count(problem => not known.has(problem))
  warning = if caused > 0 {
    " That makes {caused.with_noun("new problem", "new problems")}."
  } else {
    ""
  }

  announce("{@versions.current.change}.{warning}", offers_undo: true)
}

pub fn undo() {
  if not check_up_to_date() or not @can_undo { return }
  change = copy @versions.current.change
  @versions.undo()
  save()
  announce("Undone: {change}.", offers_undo: false)
}

pub fn redo() {
  if not check_up_to_date() or not @can_redo { return }
  @versions.redo()
  save()
  announce("{@versions.current.change}.", offers_undo: true)
}

pub fn withdraw_announcement() { announce.stop() }

// Restarting takes the last toast away, so its button can't reverse some later change.
action announce(news: Text, offers_undo: Bool) {
  restart if running

  button = if offers_undo { "Undo that" } else { "Redo that" }
  if not await toasts.show_with_button(news, button, duration: 6s) { return }
  if offers_undo { undo() } else { redo() }
}
