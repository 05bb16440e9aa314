// The lesson whose period is open, and the alternative that's being previewed. Only an id and a
// period are kept, and the rest follows the timetable, so a preview is never out of date.
// A plan of the whole fix can be open instead.
import worker
import ./alternatives { Alternative, alternatives_for }
import ./cursor
import ./desk
import ./lesson { LessonId }
import ./plan { Plan }
import ./selection { Selection, select }
import ./turns { plan_for }
import ./week { Period }

pub var opened: LessonId? = none
pub var destination: Period? = none

pub live offered: List<Alternative> = if @opened is some(id) {
  alternatives_for(desk.week, id)
} else {
  []
}

pub live chosen: Alternative? = @offered.first_where(it => it.chain.to == @destination)

pub var is_planning = false
pub var has_worker_failed = false
var worked_out: Plan? = none

// The positions of the chains that have been unticked.
var left_out: List<Size> = []

// This is none while the plan for today's week is being worked out.
pub live whole_plan: Plan? = if @worked_out is some(it) and it.before == desk.week {
  it
} else {
  none
}

// What the preview shows, and accepting takes.
pub live selection: Selection? = @whole_plan.map(whole => select(whole, @left_out))

// Stopping this also ends its worker.
task work_out_plan {
  run while @is_planning
  restart on desk.week

  (@has_worker_failed, @left_out) = (false, [])
  week = copy desk.week
  @worked_out = await worker.run(() => plan_for(week))
  @has_worker_failed = @worked_out is none
}

pub fn open_plan() { (@opened, @destination, @is_planning) = (none, none, true) }

pub fn set_ticked(at: Size, is_ticked: Bool) {
  @left_out.retain(other => other != at)
  if not is_ticked { @left_out.push(at) }
}

pub fn accept_plan() {
  if @selection is some(shown) and desk.accept(shown.plan) { close_plan() }
}

fn close_plan() {
  (@is_planning, @worked_out) = (false, none)
  if desk.problems.is_empty() { cursor.focus() } else { Window.focus("plan-a-fix") }
}

pub fn open(id: LessonId) {
  (@opened, @destination, @is_planning) = (id, none, false)
  cursor.go_to(id, "period")
}

pub fn choose(period: Period) { @destination = period }

pub fn accept() {
  (some(id), some(period)) = (@opened, @destination) else return
  desk.move(id, period)
  cursor.go_to(id, "period")
  close()
}

// Leaves the preview for the alternatives, or the alternatives or a plan for the table.
pub fn go_back() {
  if @is_planning {
    close_plan()
  } else if @chosen is some(offer) {
    Window.focus("offer-{offer.chain.to.name}")
    @destination = none
  } else if @opened is not none {
    close()
  }
}

pub fn close() {
  (@opened, @destination) = (none, none)
  cursor.focus()
}
