// A proof that a preview gathers just the lessons that Move then moves. It makes the calls that the
// page makes, from opening a period to accepting an offer. The page doesn't run it.
import ./alternatives { alternatives_for }
import ./chain { Chain, follow }
import ./lesson { LessonId }
import ./problems { Problem }
import ./revisions { Revisions }
import ./rows { gather, rows_of }
import ./steps { steps_of }
import ./timetable { Obstacle, Timetable }
import ./week { Period }

// Returns the ids of the preview's rows, or none if it has no Move button.
pub fn preview_then_move(
  edit revisions: Revisions,
  start: LessonId,
  to: Period,
  problems: [Problem],
  original: Timetable,
) -> List<LessonId>? fails Obstacle {
  require start < revisions.current.week.lessons.size
  require original.lessons.size == revisions.current.week.lessons.size

  // An offer that isn't shown as refused is always accepted.
  claim succeeds

  // There's a Move button for each other period whose chain nothing stops.
  spec before = old revisions.current.week
  claim if succeeds {
    (result is not none)
      == (to != before.lessons[start].period and before.is_clear(follow(before.lessons, start, to)))
  }

  claim if succeeds and result is some(ids) {
    every id, was in old revisions.current.week.lessons {
      ids.has(id) == (revisions.current.week.lessons[id] != was)
    }
  }

  claim if succeeds and result is some(ids) { ids.all_distinct(id => id) }

  week = copy revisions.current.week
  offer = try alternatives_for(week, start).first_where(it => it.chain.to == to)
  if offer.is_refused() { return none }
  prove offer.chain == follow(week.lessons, start, to) and to != week.lessons[start].period
  gathered = previewed(offer.chain, week, problems, original)
  revisions.move(start, to, "")
  gathered
}

// This goes for a refused chain too.
fn previewed(
  chain: Chain,
  week: Timetable,
  problems: [Problem],
  original: Timetable,
) -> List<LessonId> {
  claim every id: LessonId { result.has(id) == chain.members.has(id) }
  claim if chain.members.all_distinct(id => id) { result.all_distinct(id => id) }

  gather(steps_of(chain, week.lessons), rows_of(week, problems, original)).map(row => row.id)
}
