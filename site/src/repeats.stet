// The repeats that a chain or a plan brings about, of which its preview warns.
import ./chain { Chain }
import ./lesson { Lesson, LessonId }
import ./school { Class, Subject, all_forms }
import ./week { Day, Period }

// A class has a subject more than once in a day. That's allowed, but worth knowing.
pub data Repeat { class: Class, subject: Subject, day: Day }

// The repeats that the chain would bring about, leaving out those that the week already has.
pub fn new_repeats(chain: Chain, lessons: [Lesson]) -> List<Repeat> {
  require every id in chain.members { id < lessons.size }
  claim names_every_repeat(result, lessons, chain.applied_to(lessons))

  repeats_gained(lessons, chain.applied_to(lessons), chain.members)
}

// The same for any number of chains, which turn `lessons` into `after` by moving just `movers`.
pub fn repeats_gained(lessons: [Lesson], after: [Lesson], movers: [LessonId]) -> List<Repeat> {
  require after.size == lessons.size and every id in movers { id < lessons.size }
  proved require every id, was in lessons { movers.has(id) or after[id] == was }
  claim names_every_repeat(result, lessons, after)

  var repeats = List<Repeat>()
  for at, id in movers {
    invariant every done in movers[..at] {
      every form in all_forms {
        if after[done].class.overlaps(form)
            and times_that_day(form, after[done], after)
              > max(1, times_that_day(form, after[done], lessons)) {
          repeats.has(Repeat {
            class: after[done].class,
            subject: after[done].subject,
            day: after[done].period.day,
          })
        }
      }
    }

    moved = after[id]
    repeat = Repeat { class: moved.class, subject: moved.subject, day: moved.period.day }
    is_new = moved.class.forms().any(
      form => times_that_day(form, moved, after) > max(1, times_that_day(form, moved, lessons))
    )
    if is_new and not repeats.has(repeat) { repeats.push(repeat) }
  }

  // A repeat can only be gained where one of the movers arrives.
  prove every form in all_forms {
    every subject: Subject {
      every day: Day {
        if periods_with(form, subject, day, after) > periods_with(form, subject, day, lessons) {
          any id in movers {
            after[id].class.overlaps(form)
              and after[id].subject == subject
              and after[id].period.day == day
          }
        }
      }
    }
  }

  repeats
}

// No form gains a repeat that isn't named, in any subject on any day.
pub spec fn names_every_repeat(named: [Repeat], before: [Lesson], after: [Lesson]) -> Bool {
  every form in all_forms {
    every subject: Subject {
      every day: Day {
        if periods_with(form, subject, day, after)
            > max(1, periods_with(form, subject, day, before)) {
          named.any(it => it.class.overlaps(form) and it.subject == subject and it.day == day)
        }
      }
    }
  }
}

// In how many of a day's periods the form has the subject.
spec fn periods_with(form: Class, subject: Subject, day: Day, lessons: [Lesson]) -> Int {
  day.periods().count(
    period => lessons.any(
      it => it.period == period and it.subject == subject and it.class.overlaps(form)
    )
  )
}

// This counts periods, since a pupil takes just one of the lessons that are side by side.
fn times_that_day(form: Class, like: Lesson, lessons: [Lesson]) -> Int {
  claim result == periods_with(form, like.subject, like.period.day, lessons)

  taken = lessons.filter(it => it.subject == like.subject and it.class.overlaps(form))
  prove every period: Period {
    taken.any(it => it.period == period) == lessons.any(
      it => it.period == period and it.subject == like.subject and it.class.overlaps(form)
    )
  }

  like.period.day.periods().count(period => taken.any(it => it.period == period))
}
