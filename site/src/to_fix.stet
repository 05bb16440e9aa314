// The lessons that need attention, each with the length of its shortest way out.
import icons { Icon }
import ./alternatives { alternatives_for }
import ./chain_marks { ChainLength }
import ./desk
import ./presses
import ./proposal
import ./rows { Row }
import ./sheet
import ./subject_tag { SubjectIcon }
import ./wording { lesson_count }

// One paste can make every lesson clash, and each that's listed has 24 chains to follow.
const most_listed = 8

live flagged =
  presses.steady_rows.filter(row => row.status.needs_fixing).sorted_by(row => Int(row.period))

pub view ToFix() {
  <section class="to-fix" aria-label="To fix">
    if @flagged.is_empty() {
      <AllClear/>
      return
    }
    if @flagged.any(
      row => row.teacher == :okafor
        and row.day == :friday
        and desk.week.is_off(row.teacher, row.period)
    ) {
      <StickyNote/>
    }
    <div class="row">
      <h2>"{lesson_count(@flagged.size)} to fix"</h2>
      <button id="plan-a-fix" class="primary small end" on.click={proposal.open_plan()}>
        <Icon name={icons.route}/>"Plan a fix"
      </button>
    </div>
    <ul class="offers">
      for row in @flagged[..min(most_listed, @flagged.size)] { <Flagged row={row}/> }
    </ul>
    if @flagged.size > most_listed {
      <p class="muted">"Filter by Status to see the other {@flagged.size - most_listed}."</p>
    }
  </section>
}

view StickyNote() {
  <p class="sticky-note">
    "So sorry, with a week to go: I can't work Fridays any more. Could my chemistry move?"
    <cite>"Dr Okafor"</cite>
  </p>
}

view Flagged(row: Row) {
  live shortest = alternatives_for(desk.week, row.id).first_where(it => not it.is_refused())

  <li>
    <button class="plain flagged" on.click={proposal.open_alternatives(row.id)}>
      <SubjectIcon subject={row.subject}/>
      <span class="captioned">
        <strong>{row.name()}</strong><small>"{row.period.label()} · {row.note}"</small>
      </span>
      if @shortest is some(offer) {
        <ChainLength length={offer.length()}/>
      } else {
        <span class="length no-chain">"No chain"</span>
      }
    </button>
  </li>
}

view AllClear() {
  changed = presses.steady_rows.count(row => row.status == :changed)

  <div class="all-clear">
    <Icon name={icons.party_popper}/>
    <div>
      <h2>"The week fits!"</h2>
      <p>
        "No clashes, and nobody teaches in their time off. You've changed {lesson_count(changed)}."
      </p>
      if changed > 0 {
        <button class="link" on.click={sheet.show_only(:changed)}>"Show the changes"</button>
      }
    </div>
  </div>
}
