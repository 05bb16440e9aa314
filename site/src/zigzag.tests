import ./chain { follow }
import ./examples { SampleId }
import ./sample { sample_week }
import ./steps { steps_of }
import ./week { Period }

test "each step is in its own period's lane, after its cause, and clear of the others" (
  id: SampleId,
  to: Period,
) {
  lessons = sample_week.lessons
  told = steps_of(follow(lessons, id, to), lessons)
  spots = spots_for(told)
  for at, step in told {
    spot = spots[at]
    expect spot.is_upper == (lessons[step.members[0]].period == lessons[id].period)
    expect (step.cause is none) == (at == 0)
    if step.cause is some(cause) { expect spots[cause.step].column < spot.column }
    expect spots[..at].all(it => it.is_upper != spot.is_upper or it.column + 2 <= spot.column)
  }
}
