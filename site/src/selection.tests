import ./examples { short_chain, taught, week_of, with_day_off }
import ./sample { sample_week }
import ./school { Class }
import ./turns { plan_for }
import ./week { Period }

fn plan_of(week: Timetable, moves: [(Size, Period)]) -> Plan {
  var plan = Plan(week)
  for (id, to) in moves {
    plan.add(id, to) catch _ { panic("the example's chains are clear") }
  }

  plan
}

test "the chains that are ticked go ahead without the others" {
  whole = plan_for(sample_week)
  expect select(whole, []) == Selection { plan: whole, ticked: [0, 1, 2, 3] }
  chosen = select(whole, [2])
  expect chosen.ticked == [0, 1, 3]
  expect chosen.plan.fixed().size == 3 and chosen.plan.moved().size == 12
  expect select(whole, [3, 1, 0, 2]).plan == Plan(sample_week)
}

test "a chain goes with the one that makes room for it, but not the other way round" {
  whole = plan_for(with_day_off(:bell, :monday))
  expect select(whole, [1]).ticked == [0]
  expect select(whole, [2]).ticked == [0, 1]
}

test "a chain isn't lengthened to take in a lesson that's no longer out of its way" {
  whole = plan_of(week_of(short_chain), [(1, :wed1), (0, :tue1)])
  expect whole.stages[1].chain.members == [0] and select(whole, [0]).ticked.is_empty()
}

test "nor shortened, if a lesson that it displaced never arrives" {
  whole = plan_of(week_of(short_chain), [(1, :wed1), (0, :wed1)])
  expect whole.stages[1].chain.members == [0, 1, 2] and select(whole, [0]).ticked.is_empty()
}

test "nor begun from another period" {
  whole = plan_of(week_of(short_chain), [(5, :wed1), (5, :thu1)])
  expect select(whole, [0]).ticked.is_empty()
}

test "a chain that relies on one that can't be made goes too" {
  lessons = [Period.mon1, :mon2, :mon3].map(period => taught(:art, :y7a, :gill, :gym, period))
  whole = plan_of(week_of(lessons), [(2, :mon4), (1, :mon3), (0, :mon2)])
  expect select(whole, [0]).ticked.is_empty() and select(whole, [1]).ticked == [0]
  expect [0, 1, 2].map(at => select(whole, [0]).needed_by(at, whole)) == [[], [0], [1]]
}

test "a chain needs the one that takes a lesson out of its way, wherever that goes next" {
  whole = plan_of(week_of(short_chain), [(1, :wed1), (1, :thu1), (0, :tue1)])
  expect select(whole, [0, 1]).needed_by(2, whole) == [0]
  expect select(whole, [1]).ticked == [0, 2]
}

test "a chain may need several" {
  lessons = [
    taught(:art, :y7a, :gill, :gym, :mon1),
    taught(:art, :y7a, :bell, :lab_1, :mon2),
    taught(:art, :y8a, :gill, :lab_2, :mon2),
  ]
  whole = plan_of(week_of(lessons), [(2, :mon3), (1, :mon4), (0, :mon2)])
  expect select(whole, [1, 0]).needed_by(2, whole) == [0, 1]
}

test "a ticked chain is listed with what it fixes now" {
  lessons = [Class.y7a, :y8a, :y9a].map(class => taught(:art, class, :gill, :gym, :mon1))
  whole = plan_of(week_of(lessons), [(0, :mon2), (1, :mon3)])
  expect whole.stages.map(it => it.fixed) == [[0], [1, 2]]
  expect select(whole, [0]).listed(whole).map(it => it.fixed) == [[0], [1]]
}
