import ./chain { follow }
import ./examples { SampleId }
import ./sample { sample_week }
import ./steps { steps_of }
import ./week { Period }

test "each step is in its own period's lane, after its cause, and clear of the others" (
  id: SampleId,
  to: Period,
) {
  lessons = sample_week.lessons
  told = steps_of(follow(lessons, id, to), lessons)
  spots = spots_for(told)
  for at, step in told {
    spot = spots[at]
    expect spot.is_upper == (lessons[step.members[0]].period == lessons[id].period)
    expect (step.cause is none) == (at == 0)
    if step.cause is some(cause) { expect spots[cause.step].column < spot.column }
    expect spots[..at].all(it => it.is_upper != spot.is_upper or it.column + 2 <= spot.column)
  }
}

test "a label has its own line through it, and no other within a column" (
  id: SampleId,
  to: Period,
) {
  lessons = sample_week.lessons
  told = steps_of(follow(lessons, id, to), lessons)
  spots = spots_for(told)
  for owner, step in told {
    cause = step.cause else continue
    corners = line_between(spots[cause.step], spots[owner])
    for at in 1..spots.size {
      spot = spots[at]
      top = if spot.is_upper { 0 } else { gap_height - label_row }
      touches = List
        .filled_by(corners.size - 1, it => (corners[it], corners[it + 1]))
        .any(((a, b)) => {
          min(a.column, b.column) <= spot.column <= max(a.column, b.column)
            and min(a.y, b.y) < top + label_row
            and top < max(a.y, b.y)
        })

      expect touches == (at == owner)
    }
  }
}
