// The chosen chain's rows, gathered in the table's place whether or not the filter lets them
// through.
import icons { Icon }
import extra/data_table { Column, column }
import ./alternatives { Alternative }
import ./alternatives_panel { ObstacleIcon }
import ./chain { Chain }
import ./chain_picture { ChainPicture }
import ./desk
import ./lesson { LessonId }
import ./proposal
import ./rows { Row, gather }
import ./sheet
import ./steps { Repeat, new_repeats, steps_of }
import ./subject_tag { SubjectTag }
import ./timetable { Timetable }
import ./wording { lesson_count, lesson_name, reason_for_move, refusal, repeat_warning, your_move }

// The rows stay in the chain's order, so no column sorts.
pub const chain_columns: List<Column> = [
  column("subject", "Subject", sortable: false, width: 165),
  column("period", "Move", sortable: false, width: 172),
  column("class", "Class", sortable: false, width: 78),
  column("teacher", "Teacher", sortable: false, width: 122),
  column("room", "Room", sortable: false, width: 112),
  column("reason", "Why it moves", cell_class: "wrap", has_data: false),
]

pub view Preview(offer: Alternative) {
  <section class="preview sheet-of-paper" aria-label="Preview">
    <Heading chain={offer.chain}/>
    <div class="preview-body">
      <ChainDetails chain={offer.chain} week={desk.week} rows={desk.rows}/>
    </div>
    <Verdict offer={offer}/>
  </section>
}

view Heading(chain: Chain) {
  <header class="panel-heading">
    <hgroup>
      <h2>
        "{lesson_count(chain.members.size)} between {chain.from.label()} and {chain.to.label()}"
      </h2>
      <p>"This is a preview. Nothing has moved yet."</p>
    </hgroup>
    <HiddenCount gathered={chain.members}/>
  </header>
}

pub view HiddenCount(gathered: List<LessonId>) {
  hidden = gathered.count(id => sheet.hides(id))

  if hidden > 0 {
    <span class="badge hidden-count">
      <Icon name={icons.eye_off}/>"Includes {hidden} hidden by your filter"
    </span>
  }
}

// A chain's picture and its reasons. `rows` are all of the week's, and `motive` is why the first
// lesson moves.
pub view ChainDetails(chain: Chain, week: Timetable, rows: List<Row>, motive: Text = your_move) {
  live steps = steps_of(chain, week.lessons)
  live gathered = gather(@steps, rows)
  live table = data_table.table(@gathered, row => "{row.id}", chain_columns, is_paged: false)

  <ChainPicture chain={chain} steps={@steps} week={week}/>
  <data_table.Table table={@table} label="Lessons in the chain" class="chain-table">
    view cell(row, field) {
      match field {
        "subject" => <GatheredSubject row={row}/>
        "period" => <Move row={row} chain={chain} week={week}/>
        "reason" => <span class="reason">
          {reason_for_move(row.id, @steps, week.lessons, motive)}
        </span>
        else => "{sheet.cell_text(row, field)}"
      }
    }
  </data_table.Table>
}

pub view GatheredSubject(row: Row) {
  <SubjectTag subject={row.subject}/>
  if sheet.hides(row.id) {
    <span
      class="row-mark"
      role="img"
      aria-label="Hidden by your filter"
      data-tip="Hidden by your filter"
    >
      <Icon name={icons.eye_off}/>
    </span>
  }
}

view Move(row: Row, chain: Chain, week: Timetable) {
  obstacle = week.obstacle_at(row.id, chain)

  <span class="move" class.blocked={obstacle is not none}>
    "{row.period.label()} → "
    <strong>{chain.opposite(row.period).label()}</strong>
    if obstacle is some(culprit) {
      why = refusal(culprit, chain, week.lessons)
      <span class="row-mark" role="img" tabindex="0" aria-label={why} data-tip={why}>
        <ObstacleIcon obstacle={culprit}/>
      </span>
    }
  </span>
}

view Verdict(offer: Alternative) {
  <footer class="verdict" class.is-refused={offer.is_refused()}>
    <ul role="status">
      if offer.obstacle is some(obstacle) {
        <li class="danger">
          <ObstacleIcon obstacle={obstacle}/>
          "Refused: {refusal(obstacle, offer.chain, desk.week.lessons)}"
        </li>
      } else {
        <li class="success">
          <Icon name={icons.circle_check}/>"These all fit, with no clash of teacher, class or room."
        </li>
        <RepeatWarning repeats={new_repeats(offer.chain, desk.week.lessons)}/>
      }
      if offer.obstacle is some(:pinned(id)) {
        <li>
          <button class="link" on.click={desk.toggle_pin(id)}>
            "Unpin {lesson_name(desk.week.lessons[id])}"
          </button>
        </li>
      }
    </ul>
    <button autofocus={offer.is_refused()} on.click={proposal.go_back()}>"Back"</button>
    if not offer.is_refused() {
      <button class="primary" autofocus on.click={proposal.accept_chain()}>
        "Move {lesson_count(offer.length())}"
      </button>
    }
  </footer>
}

pub view RepeatWarning(repeats: List<Repeat>) {
  if not repeats.is_empty() {
    <li class="warning"><Icon name={icons.info}/><span>{repeat_warning(repeats)}</span></li>
  }
}
