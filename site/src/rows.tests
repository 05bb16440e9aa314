import ./examples { Draw, Pick, crowded, week_of }
import ./problems { problems_in }
import ./timetable { TimeOff }

test "a row tells of all that's wrong with its lesson, and each filter that fits finds it" (
  draws: [Draw; 7],
  away: Pick,
) {
  lessons = draws.map(crowded)
  week = week_of(lessons, time_off: [TimeOff { teacher: Teacher.all[away], period: :fri1 }])
  original = week_of(lessons.map(it => Lesson { ..it, room: :art_room }))
  for id, row in rows_of(week, problems_in(week), original) {
    it = lessons[id]
    var contested = List<Text>()
    for other_id, other in lessons {
      if other_id == id or other.period != it.period { continue }
      if other.teacher == it.teacher { contested.push(it.teacher.label) }
      if other.room == it.room { contested.push(it.room.label) }
      if other.class.overlaps(it.class) and (it.block is none or it.block != other.block) {
        contested.push(if it.class.is_mixed { other.class.label } else { it.class.label })
      }
    }

    is_off = it.teacher == Teacher.all[away] and it.period == :fri1
    is_changed = it.room != :art_room
    expect row.statuses.has(:clash) == not contested.is_empty()
    expect row.statuses.has(:stranded) == is_off and row.note.contains("is off") == is_off
    expect row.statuses.has(:changed) == is_changed
    expect row.statuses.has(:settled) == (contested.is_empty() and not is_off and not is_changed)
    for name in contested { expect row.note.contains(name) }
  }
}
