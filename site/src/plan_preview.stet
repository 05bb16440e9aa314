// A plan of the whole fix, in the table's place: its chains, what it leaves, and all that it moves.
import icons { Icon }
import ./chain_details { ChainDetails }
import ./chain_marks { ChainLength }
import ./desk
import ./lesson { LessonId }
import ./plan { Plan, Stage }
import ./planner
import ./preview_parts { GatheredTable, HiddenCount, Move, RepeatWarning }
import ./problems { flagged_in }
import ./proposal
import ./rows { plain_rows }
import ./selection { Selection }
import ./subject_tag { SubjectIcon }
import ./wording {
  left_out_note, lesson_and_period, lesson_count, plan_summary, purpose_of, reason_left,
}

live has_chains = planner.whole_plan is some(whole) and not whole.stages.is_empty()
live can_accept = planner.selection is some(it) and not it.ticked.is_empty()
live is_working = planner.whole_plan is none and not planner.has_worker_failed

pub view PlanPreview() {
  <section class="preview plan sheet-of-paper" aria-label="Plan" tabindex="-1">
    <header class="panel-heading">
      if @is_working { <span class="spinner"></span> }
      <hgroup role="status">
        <h2>{headline()}</h2>
        <p>"This is a preview. Nothing has moved yet."</p>
      </hgroup>
      if planner.selection is some(it) { <HiddenCount gathered={it.plan.moved()}/> }
    </header>
    <div class="preview-body">
      if planner.whole_plan is some(whole) and planner.selection is some(it) {
        // The chains come first, so that what a tick changes doesn't push their boxes about.
        if @has_chains { <Chains whole={whole} selection={it}/> }
        <Leftovers plan={it.plan} fixable={whole.fixed()}/>
        if @can_accept { <MovedLessons plan={it.plan}/> }
      }
    </div>
    <Verdict/>
  </section>
}

fn headline() -> Text {
  if planner.has_worker_failed {
    return "The planner couldn't be loaded. Go back, and try again."
  }

  selection = planner.selection else return "Working out a plan…"
  if @can_accept { return "Fixes {plan_summary(selection.plan)}" }
  if @has_chains {
    return "Every chain is left out, so there's nothing to accept"
  }

  if desk.problems.is_empty() { "There's nothing to fix" } else { "This plan has no chains" }
}

view Leftovers(plan: Plan, fixable: List<LessonId>) {
  live left = flagged_in(plan.after).sorted_by(id => Int(plan.after.lessons[id].period))

  if @left.is_empty() { return }
  <h3>"Still flagged"</h3>
  <ul class="leftovers">
    for id in @left {
      it = plan.after.lessons[id]
      <li>
        <SubjectIcon subject={it.subject}/>
        <span class="captioned">
          <strong>{lesson_and_period(it)}</strong>
          <small>{reason_left(id, plan.after, fixable)}</small>
        </span>
      </li>
    }
  </ul>
}

view Chains(whole: Plan, selection: Selection) {
  live stages = selection.listed(whole)

  <h3>"Chains, in order"</h3>
  <ol class="stages">
    for at, stage in @stages key at {
      <PlannedChain
        number={at + 1}
        stage={stage}
        purpose={purpose_of(at, @stages)}
        is_ticked={selection.ticked.has(at)}
        needed={selection.needed_by(at, whole)}
        on.tick={planner.set_ticked(at, value)}
      />
    }
  </ol>
}

view PlannedChain(
  number: Int,
  stage: Stage,
  purpose: Text,
  is_ticked: Bool,
  needed: List<Size>,
  on.tick: Bool,
) {
  var is_open = false

  chain = stage.chain

  <li class.left-out={not is_ticked}>
    <label class="stage-tick">
      <input
        type="checkbox"
        aria-label="Include chain {number}"
        aria-describedby="stage-{number}"
        checked={is_ticked}
        disabled={not needed.is_empty()}
        on.change={on.tick(checked)}
      />
    </label>
    <button class="plain stage" aria-expanded={@is_open} on.click={@is_open = not @is_open}>
      <span class="stage-number">"{number}"</span>
      <span id="stage-{number}" class="captioned">
        <strong>{purpose}</strong>
        <small>
          if is_ticked {
            "Between {chain.from.label()} and {chain.to.label()}"
          } else {
            {left_out_note(needed)}
          }
        </small>
      </span>
      <ChainLength length={chain.members.size}/>
      <Icon name={icons.chevron_down}/>
    </button>
    if @is_open {
      <ChainDetails
        chain={chain}
        week={stage.week}
        rows={plain_rows(stage.week)}
        motive={if stage.fixed.is_empty() { purpose } else { "It's flagged" }}
      />
    }
  </li>
}

view MovedLessons(plan: Plan) {
  live gathered = plan.moved().map(id => desk.rows[id])

  <h3>"Lessons that move"</h3>
  <GatheredTable rows={@gathered} label="Lessons that move">
    view move(row) {
      <Move from={row.period} to={plan.after.lessons[row.id].period}/>
    }
  </GatheredTable>
}

// Back keeps its place and the focus as a plan arrives, so a press that gives up never accepts.
view Verdict() {
  <footer class="verdict">
    <ul role="status">
      if planner.selection is some(it) {
        left = flagged_in(it.plan.after).size
        if left == 0 {
          <li class="success"><Icon name={icons.circle_check}/>"This leaves nothing to fix."</li>
        } else {
          <li><Icon name={icons.flag}/>"This leaves {lesson_count(left)} to fix."</li>
        }
        <RepeatWarning repeats={it.plan.repeats()}/>
      }
    </ul>
    <button autofocus on.click={proposal.go_back()}>"Back"</button>
    if @can_accept {
      <button class="primary" on.click={proposal.accept_plan()}>"Accept plan"</button>
    } else if @is_working or @has_chains {
      <button class="primary" disabled>"Accept plan"</button>
    }
  </footer>
}
