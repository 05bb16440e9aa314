// What's open for the person to accept: a lesson's alternatives, or a plan of the whole fix. Only
// what they asked for is kept, and the rest follows the timetable, so no preview is out of date.
import ./alternatives { Alternative, alternatives_for }
import ./cursor
import ./desk
import ./lesson { LessonId }
import ./planner
import ./week { Period }

// A lesson has a `destination` while one of its alternatives is being previewed.
type Proposal = nothing | alternatives(id: LessonId, destination: Period?) | plan

var current = Proposal.nothing

pub live is_open = @current != :nothing
pub live is_plan = @current == :plan
pub live lesson_id: LessonId? = if @current is :alternatives(id, _) { id } else { none }
pub live destination: Period? = if @current is :alternatives(_, period) { period } else { none }

pub live offered: List<Alternative> = if @lesson_id is some(id) {
  alternatives_for(desk.week, id)
} else {
  []
}

pub live previewed: Alternative? = @offered.first_where(it => it.chain.to == @destination)

pub fn open_alternatives(id: LessonId) {
  @current = :alternatives(id, none)
  cursor.go_to(id, :period)
}

pub fn preview(period: Period) {
  if @lesson_id is some(id) { @current = :alternatives(id, period) }
}

pub fn accept_chain() {
  :alternatives(id, some(period)) = @current else return
  desk.accept_chain(id, period)
  cursor.go_to(id, :period)
  close()
}

pub fn open_plan() { @current = :plan }

pub fn accept_plan() {
  if planner.selection is some(shown) and desk.accept_plan(shown.plan) { close() }
}

// Leaves a chain's preview for the alternatives, or the alternatives or a plan for the table.
pub fn go_back() {
  if (@lesson_id, @previewed) is (some(id), some(offer)) {
    Window.focus("offer-{offer.chain.to.name}")
    @current = :alternatives(id, none)
  } else if @is_open {
    close()
  }
}

pub fn close() {
  was_plan = replace(edit @current, :nothing) == :plan
  if was_plan { planner.discard() }
  if was_plan and not desk.problems.is_empty() {
    Window.focus("plan-a-fix")
  } else {
    cursor.focus()
  }
}
