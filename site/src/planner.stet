// Works out a plan for as long as one is open, and keeps its ticks.
import worker
import ./desk
import ./plan { Plan }
import ./proposal
import ./selection { Selection, select }
import ./turns { plan_for }

pub var has_worker_failed = false
var worked_out: Plan? = none

// The positions of the chains that have been unticked.
var left_out: List<Size> = []

// This is none while the plan for today's week is being worked out.
pub live whole_plan: Plan? = if @worked_out is some(it) and it.before == desk.week {
  it
} else {
  none
}

// What the preview shows, and accepting takes.
pub live selection: Selection? = @whole_plan.map(whole => select(whole, @left_out))

// Stopping this also ends its worker.
task work_out_plan {
  run while proposal.is_plan
  restart on desk.week

  (@has_worker_failed, @left_out) = (false, [])
  week = copy desk.week
  @worked_out = await worker.run(() => plan_for(week))
  @has_worker_failed = @worked_out is none
}

pub fn set_ticked(at: Size, is_ticked: Bool) {
  @left_out.retain(other => other != at)
  if not is_ticked { @left_out.push(at) }
}

pub fn discard() { @worked_out = none }
