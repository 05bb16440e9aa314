// Reading back a week that the browser has kept, which may have been damaged since.
import json
import ./lesson { are_side_by_side }
import ./timetable { Timetable }

// No change adds or removes a lesson, or alters its block, so a week that differs from the original
// in those ways isn't this school's.
pub fn read_saved(text: Str, original: Timetable) -> Timetable? {
  // The school's electives are still taught side by side, and no other lessons are.
  claim if result is some(week) {
    week.lessons.size == original.lessons.size and every a, first in week.lessons {
      every b, second in week.lessons {
        are_side_by_side(original.lessons[a], original.lessons[b])
          == (are_side_by_side(first, second) and first.period == second.period)
      }
    }
  }

  // Nobody's work is thrown out for any other reason.
  claim if json.try_decode<Timetable>(text) is some(week) {
    if week.lessons.map(it => it.block) == original.lessons.map(it => it.block) { result == week }
  }

  found = try json.try_decode<Timetable>(text)
  if found.lessons.size != original.lessons.size { return none }
  for id, it in found.lessons {
    if it.block != original.lessons[id].block { return none }
  }

  found
}
