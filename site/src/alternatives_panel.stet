// What opens beside the table for a period cell: where else the lesson could go, and at what cost.
import icons { Icon }
import ./alternatives { Alternative }
import ./chain_marks { ChainLength, ObstacleIcon, cost_class }
import ./desk
import ./lesson { Lesson, LessonId, companions_of }
import ./proposal
import ./repeats { new_repeats }
import ./subject_tag { SubjectIcon }
import ./week { Period }
import ./week_grid { WeekGrid }
import ./wording { lesson_count, lesson_name, refusal, story_of }

pub view AlternativesPanel(id: LessonId) {
  live possible = proposal.offered.filter(it => not it.is_refused())
  live refused = proposal.offered.filter(it => it.is_refused()).sorted_by(it => Int(it.chain.to))

  moving = desk.week.lessons[id]

  <aside class="side-panel alternatives sheet-of-paper" aria-label="Alternatives">
    <Heading moving={moving} takes_focus={@possible.is_empty()}/>
    <div class="panel-body">
      <Companions id={id}/>
      <WeekGrid label="Lessons that would move" square={Square}/>
      <p class="legend">
        <span>"Numbers count the lessons that move"</span>
        <span><Icon name={icons.coffee}/>"Time off"</span>
        <span><Icon name={icons.pin}/>"Pin"</span>
      </p>
      <h3>"Shortest first"</h3>
      if @possible.is_empty() { <AdviceWhenStuck id={id}/> }
      <ol class="offers possible">
        for rank, offer in @possible key offer.chain.to {
          <Offer offer={offer} takes_focus={rank == 0}/>
        }
      </ol>
      if not @refused.is_empty() {
        <h3>"Refused"</h3>
        <ul class="offers refused">
          for offer in @refused key offer.chain.to { <Offer offer={offer} takes_focus={false}/> }
        </ul>
      }
    </div>
  </aside>
}

view AdviceWhenStuck(id: LessonId) {
  row = desk.rows[id]

  <div class="alert warning advice">
    if row.is_pinned {
      <p>"This lesson is pinned, so it stays where it is."</p>
    } else if row.status.needs_fixing {
      <p>"Every chain is refused. Choose one to see what stops it."</p>
    } else {
      <p>
        "Every chain is refused. Choose one to see what stops it, or move another lesson first."
      </p>
    }
    if row.status.needs_fixing {
      <p>
        <button class="link" on.click={proposal.open_plan()}>"Plan a fix"</button>
        if row.is_pinned {
          " looks for other lessons to move."
        } else {
          " looks for another chain to make room."
        }
      </p>
    }
  </div>
}

view Heading(moving: Lesson, takes_focus: Bool) {
  <header class="panel-heading subject-{moving.subject.name}">
    <SubjectIcon subject={moving.subject}/>
    <hgroup>
      <h2>"Move {lesson_name(moving)}"</h2>
      <p>"{moving.period.label()} · {moving.teacher.label} · {moving.room.label}"</p>
    </hgroup>
    <button
      class="ghost icon"
      aria-label="Close alternatives"
      autofocus={takes_focus}
      on.click={proposal.close()}
    >
      <Icon name={icons.x}/>
    </button>
  </header>
}

view Companions(id: LessonId) {
  others = companions_of(id, desk.week.lessons)

  if not others.is_empty() {
    names = others.map(other => desk.week.lessons[other].subject.label).join(" and ")
    <p class="companions muted">"It's taught beside {names}, and they move together."</p>
  }
}

view Square(period: Period) {
  if proposal.offered.first_where(it => it.chain.to == period) is some(offer) {
    summary = if offer.obstacle is some(obstacle) {
      refusal(obstacle, offer.chain, desk.week.lessons)
    } else {
      "Moves {lesson_count(offer.length())}."
    }
    cost = if offer.is_refused() { "cost-refused" } else { cost_class(offer.length()) }
    <button
      class="square {cost}"
      aria-label="{period.label()}: {summary}"
      data-tip={summary}
      aria-pressed={proposal.destination == period}
      on.click={proposal.preview(period)}
    >
      if offer.obstacle is some(obstacle) {
        <ObstacleIcon obstacle={obstacle}/>
      } else {
        "{offer.length()}"
      }
    </button>
  } else {
    <span class="square current">"Now"</span>
  }
}

view Offer(offer: Alternative, takes_focus: Bool) {
  <li>
    <button
      id="offer-{offer.chain.to.name}"
      class="plain offer"
      aria-pressed={proposal.destination == offer.chain.to}
      on.click={proposal.preview(offer.chain.to)}
      autofocus={takes_focus}
    >
      <strong>{offer.chain.to.label()}</strong>
      if offer.obstacle is some(obstacle) {
        <ObstacleIcon obstacle={obstacle}/>
        <span class="story">{refusal(obstacle, offer.chain, desk.week.lessons)}</span>
      } else {
        <span class="beads">
          for id in offer.chain.members { <SubjectIcon subject={desk.week.lessons[id].subject}/> }
        </span>
        <ChainLength length={offer.length()}>{lesson_count(offer.length())}</ChainLength>
        <span class="story">{story_of(offer.chain, desk.week.lessons)}</span>
        repeats = new_repeats(offer.chain, desk.week.lessons).size
        if repeats > 0 {
          <span class="repeats warning">{repeats.with_noun("repeat", "repeats")}</span>
        }
      }
    </button>
  </li>
}
