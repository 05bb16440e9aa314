// The chosen chain's rows, gathered in the table's place whether or not the filter lets them
// through.
import icons { Icon }
import ./alternatives { Alternative }
import ./chain { Chain }
import ./chain_details { ChainDetails }
import ./chain_marks { ObstacleIcon }
import ./desk
import ./preview_parts { HiddenCount, RepeatWarning }
import ./proposal
import ./repeats { new_repeats }
import ./wording { lesson_count, lesson_name, refusal }

pub view Preview(offer: Alternative) {
  <section class="preview sheet-of-paper" aria-label="Preview">
    <Heading chain={offer.chain}/>
    <div class="preview-body">
      <ChainDetails chain={offer.chain} week={desk.week} rows={desk.rows}/>
    </div>
    <Verdict offer={offer}/>
  </section>
}

view Heading(chain: Chain) {
  <header class="panel-heading">
    <hgroup>
      <h2>
        "{lesson_count(chain.members.size)} between {chain.from.label()} and {chain.to.label()}"
      </h2>
      <p>"This is a preview. Nothing has moved yet."</p>
    </hgroup>
    <HiddenCount gathered={chain.members}/>
  </header>
}

view Verdict(offer: Alternative) {
  <footer class="verdict" class.is-refused={offer.is_refused()}>
    <ul role="status">
      if offer.obstacle is some(obstacle) {
        <li class="danger">
          <ObstacleIcon obstacle={obstacle}/>
          "Refused: {refusal(obstacle, offer.chain, desk.week.lessons)}"
        </li>
      } else {
        <li class="success">
          <Icon name={icons.circle_check}/>"These all fit, with no clash of teacher, class or room."
        </li>
        <RepeatWarning repeats={new_repeats(offer.chain, desk.week.lessons)}/>
      }
      if offer.obstacle is some(:pinned(id)) {
        <li>
          <button class="link" on.click={desk.toggle_pin(id)}>
            "Unpin {lesson_name(desk.week.lessons[id])}"
          </button>
        </li>
      }
    </ul>
    <button autofocus={offer.is_refused()} on.click={proposal.go_back()}>"Back"</button>
    if not offer.is_refused() {
      <button class="primary" autofocus on.click={proposal.accept_chain()}>
        "Move {lesson_count(offer.length())}"
      </button>
    }
  </footer>
}
