// A plan of the whole fix, in the table's place: what it leaves, its chains, and all that it moves.
import icons { Icon }
import extra/data_table
import ./alternatives { Alternative }
import ./alternatives_panel { ChainLength }
import ./desk
import ./plan { Plan, Stage }
import ./planner
import ./preview { ChainDetails, GatheredSubject, HiddenCount, RepeatWarning, chain_columns }
import ./problems { flagged_in }
import ./rows { rows_of }
import ./sheet
import ./subject_tag { SubjectIcon }
import ./wording { lesson_and_period, lesson_count, plan_summary, purpose_of, reason_left }

const moved_columns = chain_columns.filter(column => column.field != "reason")

live is_working = planner.plan is none and not planner.has_worker_failed

pub view PlanPreview() {
  <section class="preview plan sheet-of-paper" aria-label="Plan" tabindex="-1">
    <header class="panel-heading">
      if @is_working { <span class="spinner"></span> }
      <hgroup role="status">
        <h2>{headline()}</h2>
        <p>"This is a preview. Nothing has moved yet."</p>
      </hgroup>
      if planner.plan is some(plan) { <HiddenCount gathered={plan.moved()}/> }
    </header>
    <div class="preview-body">
      if planner.plan is some(plan) {
        <Leftovers plan={plan}/>
        if not plan.stages.is_empty() {
          <Chains plan={plan}/>
          <MovedTable plan={plan}/>
        }
      }
    </div>
    <Verdict/>
  </section>
}

fn headline() -> Text {
  if planner.has_worker_failed {
    return "The planner couldn't be loaded. Go back, and try again."
  }

  plan = planner.plan else return "Working out a plan…"
  if not plan.stages.is_empty() { return "Fixes {plan_summary(plan)}" }
  if desk.problems.is_empty() { "There's nothing to fix" } else { "This plan has no chains" }
}

view Leftovers(plan: Plan) {
  live left = flagged_in(plan.after).sorted_by(id => Int(plan.after.lessons[id].period))

  if @left.is_empty() { return }
  <h3>"Still flagged"</h3>
  <ul class="leftovers">
    for id in @left {
      it = plan.after.lessons[id]
      <li>
        <SubjectIcon subject={it.subject}/>
        <span class="flagged-text">
          <strong>{lesson_and_period(it)}</strong><small>{reason_left(id, plan.after)}</small>
        </span>
      </li>
    }
  </ul>
}

view Chains(plan: Plan) {
  <h3>"Chains, in order"</h3>
  <ol class="stages">
    for at, stage in plan.stages key at {
      <PlannedChain number={at + 1} stage={stage} purpose={purpose_of(at, plan.stages)}/>
    }
  </ol>
}

view PlannedChain(number: Int, stage: Stage, purpose: Text) {
  var is_open = false

  chain = stage.chain

  <li>
    <button class="plain stage" aria-expanded={@is_open} on.click={@is_open = not @is_open}>
      <span class="stage-number">"{number}"</span>
      <span class="flagged-text">
        <strong>{purpose}</strong>
        <small>"Between {chain.from.label()} and {chain.to.label()}"</small>
      </span>
      <ChainLength offer={Alternative { chain, obstacle: none }}>
        "Chain of {chain.members.size}"
      </ChainLength>
      <Icon name={icons.chevron_down}/>
    </button>
    if @is_open {
      <ChainDetails
        chain={chain}
        week={stage.week}
        rows={rows_of(stage.week, [], stage.week)}
        motive={if stage.fixed.is_empty() { purpose } else { "It's flagged" }}
      />
    }
  </li>
}

view MovedTable(plan: Plan) {
  live gathered = plan.moved().map(id => desk.rows[id])
  live table = data_table.table(@gathered, row => "{row.id}", moved_columns, is_paged: false)

  <h3>"Lessons that move"</h3>
  <data_table.Table table={@table} label="Lessons that move" class="chain-table moved-table">
    view cell(row, field) {
      match field {
        "subject" => <GatheredSubject row={row}/>
        "period" => <span class="move">
          "{row.period.label()} → "<strong>{plan.after.lessons[row.id].period.label()}</strong>
        </span>
        else => "{sheet.cell_text(row, field)}"
      }
    }
  </data_table.Table>
}

// Back keeps its place and the focus as a plan arrives, so a press that gives up never accepts.
view Verdict() {
  <footer class="verdict">
    <ul role="status">
      if planner.plan is some(plan) {
        left = flagged_in(plan.after).size
        if left == 0 {
          <li class="success"><Icon name={icons.circle_check}/>"This leaves nothing to fix."</li>
        } else {
          <li><Icon name={icons.flag}/>"This leaves {lesson_count(left)} to fix."</li>
        }
        <RepeatWarning repeats={plan.repeats()}/>
      }
    </ul>
    <button autofocus on.click={planner.go_back()}>"Back"</button>
    if @is_working {
      <button class="primary" disabled>"Accept plan"</button>
    } else if planner.plan is some(plan) and not plan.stages.is_empty() {
      <button class="primary" on.click={planner.accept_plan()}>"Accept plan"</button>
    }
  </footer>
}
