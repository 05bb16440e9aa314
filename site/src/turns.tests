import ./examples { fitted_week, lesson_at, with_class_clash, with_day_off, with_room_clash }
import ./sample { sample_week }
import ./wording { lesson_name, repeat_warning }

fn lengths(plan: Plan) -> List<Int> { plan.stages.map(it => it.chain.members.size) }

fn names(ids: [LessonId], week: Timetable) -> List<Text> {
  ids.map(id => "{lesson_name(week.lessons[id])} {week.lessons[id].period.label()}")
}

fn left_flagged(plan: Plan) -> List<Text> { names(flagged_in(plan.after), plan.after) }

test "the original week is fixed by four chains" {
  plan = plan_for(sample_week)
  expect lengths(plan) == [2, 2, 4, 8] and plan.fixed().size == 4 and plan.moved().size == 16
  expect plan.after.lessons[lesson_at(sample_week, :y11a, :fri2)].period == :tue4
  expect plan.after.lessons[lesson_at(sample_week, :y7b, :fri4)].period == :thu3
  expect repeat_warning(plan.repeats()) == "More than once in a day: 7A English (Thu)."
}

test "a week that fits needs no chains" {
  expect flagged_in(fitted_week).is_empty() and plan_for(fitted_week).stages.is_empty()
}

test "a pinned lesson stays flagged" {
  var week = sample_week
  id = lesson_at(week, :y7b, :fri4)
  week.revise(id, Lesson { ..week.lessons[id], is_pinned: true })
  plan = plan_for(week)
  expect lengths(plan) == [2, 2, 4] and plan.moved().size == 8 and plan.repeats().is_empty()
  expect left_flagged(plan) == ["7B Chemistry Fri 4"]
}

test "a lesson with no chain has room made for it" {
  plan = plan_for(with_day_off(:bell, :monday))
  expect lengths(plan) == [2, 2, 2] and left_flagged(plan).is_empty()
  expect plan.stages.map(it => names(it.fixed, it.week))
    == [["7B Music Mon 2"], [], ["8A Music Mon 1"]]
  expect plan.stages[0].chain.to == :fri3
  expect names(plan.stages[1].chain.members, plan.stages[1].week).sorted()
    == ["7B English Mon 1", "7B Maths Fri 5"]
  expect repeat_warning(plan.repeats()) == "More than once in a day: 7B Maths (Mon)."
}

test "a lesson may move twice" {
  plan = plan_for(with_day_off(:price, :thursday))
  expect lengths(plan) == [2, 2, 7, 4, 9] and plan.fixed().size == 3
  expect plan.moved().size == 23 and plan.repeats().size == 9
}

test "a plan stops when no turn is left" {
  dubois = plan_for(with_day_off(:dubois, :wednesday))
  expect lengths(dubois) == [4, 12, 2, 2] and dubois.moved().size == 20
  expect left_flagged(dubois) == ["11A French Wed 5"]
  gill = plan_for(with_day_off(:gill, :thursday))
  expect lengths(gill) == [4]
  expect left_flagged(gill) == ["7B Geography Thu 5", "8A Geography Thu 4"]
}

test "moving one lesson of a clash fixes both" {
  plan = plan_for(with_room_clash())
  expect lengths(plan) == [4]
  expect names(plan.fixed(), plan.after) == ["8A Biology Thu 2", "11A Chemistry Tue 4"]
}

test "a class that's double-booked may have no way out" {
  plan = plan_for(with_class_clash())
  expect plan.stages.is_empty() and left_flagged(plan) == ["8A English Mon 1", "8A Music Mon 1"]
}
