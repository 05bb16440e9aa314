// Plans, judged turn by turn against trying every move and every pair of moves by hand.
import ./examples { Pick, week_of, with_day_off }
import ./lesson { Lesson }
import ./plan { Plan }
import ./problems { problems_in }
import ./school { Class, Room, Subject, Teacher }
import ./selection { select }
import ./timetable { TimeOff, Timetable }
import ./turns { plan_for }
import ./wording { purpose_of }
import ./week { Day, Period }

fn ids(week: Timetable) -> List<Size> { List.filled_by(week.lessons.size, id => id) }

fn flagged(week: Timetable) -> List<Size> {
  problems = problems_in(week)
  ids(week).filter(id => problems.any(it => it.involves(id)))
}

fn moved(before: Timetable, after: Timetable) -> List<Size> {
  ids(before).filter(id => before.lessons[id] != after.lessons[id])
}

// Every week that one accepted move of one of these lessons leads to.
fn by_hand(week: Timetable, lessons: [Size]) -> List<Timetable> {
  var found = List<Timetable>(), next = week
  for id in lessons {
    for to in Period.all {
      if to == week.lessons[id].period or week.is_off(week.lessons[id].teacher, to) { continue }
      next.move(id, to) catch _ { continue }
      if not found.has(next) { found.push(next) }
      next = week
    }
  }

  found
}

fn sittings(form: Class, like: Lesson, week: Timetable) -> Int {
  alike = week.lessons.filter(
    it => it.subject == like.subject
      and it.period.day == like.period.day
      and it.class.forms().has(form)
  )
  Set.of(alike.map(it => it.period)).size
}

fn repeats(before: Timetable, after: Timetable) -> Set<(Class, Subject, Day)> {
  repeating = moved(before, after)
    .map(id => after.lessons[id])
    .filter(
      it => it.class.forms().any(
        form => sittings(form, it, after) > 1
          and sittings(form, it, after) > sittings(form, it, before)
      )
    )
  Set.of(repeating.map(it => (it.class, it.subject, it.period.day)))
}

// A turn's length and repeats, and the weeks after each of its chains.
data Outcome { cost: (Int, Int), weeks: List<Timetable> }

fn every_turn(week: Timetable) -> List<Outcome> {
  if flagged(week).is_empty() { return [] }
  var turns = by_hand(week, flagged(week))
    .map(end => Outcome { cost: (moved(week, end).size, repeats(week, end).size), weeks: [end] })
  if not turns.is_empty() { return turns }
  for middle in by_hand(week, ids(week)) {
    for end in by_hand(middle, flagged(middle)) {
      length = moved(week, middle).size + moved(middle, end).size
      turns.push(Outcome { cost: (length, repeats(week, end).size), weeks: [middle, end] })
    }
  }

  turns
}

fn expect_best_turns(start: Timetable) {
  plan = plan_for(start)
  weeks = plan.stages.map(it => it.week) + [plan.after]
  expect weeks[0] == start
  (named, gained) = (plan.repeats(), repeats(start, plan.after))
  expect named.size == gained.size and named.all(it => gained.has((it.class, it.subject, it.day)))
  var at = 0
  loop {
    turns = every_turn(weeks[at])
    best = turns.min_by(it => it.cost) else break
    taken = weeks[at + 1..at + 1 + best.weeks.size]
    expect turns.any(it => it.cost == best.cost and it.weeks == taken)
    at += taken.size
  }

  expect at == plan.stages.size
}

const open_periods: List<Period> = [:mon1, :mon2, :tue1, :tue2]

data Placing { class: Pick, teacher: Pick, room: Pick, period: Pick, extra: Pick }

// Everyone is off outside four periods, so chains are scarce and room has to be made.
fn small_week(placings: [Placing], days_off: [(Pick, Pick)]) -> Timetable {
  lessons = placings.map(it => {
    (class, period) = (Class.all[Int(Class.y9a) + it.class % 5], open_periods[it.period % 4])
    Lesson {
      subject: Subject.all[it.extra % 2],
      class,
      teacher: Teacher.all[it.teacher % 5],
      room: Room.all[it.room],
      period,
      block: if class.is_mixed { some(Int(period)) } else { none },
      is_pinned: it.extra == 5,
    }
  })

  var time_off = days_off.map(((teacher, period)) => TimeOff {
    teacher: Teacher.all[teacher % 5],
    period: open_periods[period % 4],
  })

  for teacher in Teacher.all[..5] {
    for period in Period.all {
      if not open_periods.has(period) { time_off.push(TimeOff { teacher, period }) }
    }
  }

  week_of(lessons, time_off)
}

test "in a small week, each turn is the best there is, and the plan stops when there's none" (
  placings: [Placing; 10],
  days_off: [(Pick, Pick); 5],
) {
  expect_best_turns(small_week(placings, days_off))
}

test "so it is whichever day any of the school's teachers gives up" {
  set_time_limit(120s)
  expect_best_turns(with_day_off(each(Teacher.all), each(Day.all)))
}

fn journeys(before: Timetable, after: Timetable) -> List<(Size, Period, Period)> {
  moved(before, after).map(id => (id, before.lessons[id].period, after.lessons[id].period))
}

// Makes each chain that isn't left out by hand, and keeps it if it did just what was planned.
fn expect_same_as_by_hand(whole: Plan, left_out: [Size]) {
  chosen = select(whole, left_out)
  listed = chosen.listed(whole)
  weeks = whole.stages.map(it => it.week) + [whole.after]
  var week = whole.before, made = List<Size>()
  for at, stage in whole.stages {
    var next = week
    _ = next.move(stage.chain.members[0], stage.chain.to) catch _ {}
    is_as_planned = journeys(week, next) == journeys(weeks[at], weeks[at + 1])
    needed = chosen.needed_by(at, whole)
    expect needed.is_empty() == is_as_planned and needed.all(it => it < at and not made.has(it))
    if left_out.has(at) or not is_as_planned { continue }
    still_flagged = flagged(next)
    fixed = flagged(week).filter(id => not still_flagged.has(id))
    expect listed[at].fixed == fixed
    expect purpose_of(at, listed).starts_with("Fixes") == not fixed.is_empty()
    week = next
    made.push(at)
  }

  expect chosen.ticked == made and chosen.plan.after == week
  known = problems_in(whole.before)
  expect problems_in(week).all(problem => known.has(problem))
}

test "in a small week, any choice of chains is the same as making those by hand" (
  placings: [Placing; 10],
  days_off: [(Pick, Pick); 5],
) {
  whole = plan_for(small_week(placings, days_off))
  positions: List<Size> = List.filled_by(whole.stages.size, at => at)
  for mask in 0..1 << positions.size {
    expect_same_as_by_hand(whole, positions.filter(at => (mask >> at) % 2 == 1))
  }
}

test "so is leaving out any one chain, whichever day a teacher gives up" {
  set_time_limit(120s)
  whole = plan_for(with_day_off(each(Teacher.all), each(Day.all)))
  for at in 0..whole.stages.size { expect_same_as_by_hand(whole, [at]) }
}
