// One chain's picture, over its rows and why each moves. It may be by itself, or one of a plan's.
import ./chain { Chain }
import ./chain_marks { ObstacleIcon }
import ./chain_picture { ChainPicture }
import ./preview_parts { GatheredTable, Move }
import ./rows { Row, gather }
import ./steps { steps_of }
import ./timetable { Timetable }
import ./wording { reason_for_move, refusal, your_move }

// `rows` are all of the week's, and `motive` is why the first lesson moves.
pub view ChainDetails(chain: Chain, week: Timetable, rows: List<Row>, motive: Text = your_move) {
  live steps = steps_of(chain, week.lessons)
  live gathered = gather(@steps, rows)

  <ChainPicture chain={chain} steps={@steps} week={week}/>
  <GatheredTable rows={@gathered} label="Lessons in the chain" has_reasons={true}>
    view move(row) { <MemberMove row={row} chain={chain} week={week}/> }
    view reason(row) { {reason_for_move(row.id, @steps, week.lessons, motive)} }
  </GatheredTable>
}

view MemberMove(row: Row, chain: Chain, week: Timetable) {
  obstacle = week.obstacle_at(row.id, chain)

  <Move from={row.period} to={chain.opposite(row.period)} class.blocked={obstacle is not none}>
    if obstacle is some(culprit) {
      why = refusal(culprit, chain, week.lessons)
      <span class="row-mark" role="img" tabindex="0" aria-label={why} data-tip={why}>
        <ObstacleIcon obstacle={culprit}/>
      </span>
    }
  </Move>
}
