// A chain as a person would tell it: what displaces what, and over whom.
import ./chain { Chain }
import ./lesson { Lesson, LessonId, Resource, are_side_by_side, shared_resources }
import ./school { Class, Subject, all_forms }
import ./week { Day, Period }

// One lesson, or one block of electives. Only the first step has no cause.
pub data Step { members: List<LessonId>, cause: Cause? }

// `step` is the position of the earlier step that needs the resource.
pub data Cause { step: Size, resource: Resource }

// The member that was asked to move or is in the way. The rest of its block just go along.
pub fn Step.leader(self, lessons: [Lesson]) -> LessonId {
  cause = @cause else return @members[0]
  @members.first_where(id => lessons[id].needs(cause.resource))
    else panic("a step is displaced over something that it needs")
}

pub fn steps_of(chain: Chain, lessons: [Lesson]) -> List<Step> {
  require every id in chain.members { id < lessons.size }

  // The steps have every member of the chain, once each, and no other lesson.
  claim every id in chain.members { members_of(result).has(id) }
  claim every id in members_of(result) { chain.members.has(id) }
  claim if chain.members.all_distinct(id => id) { members_of(result).all_distinct(id => id) }
  claim every step in result { not step.members.is_empty() }

  var steps = List<Step>()
  for id in chain.members {
    spec told = members_of(steps)

    invariant every member in told { chain.members.has(member) }
    invariant if chain.members.all_distinct(it => it) { told.all_distinct(it => it) }
    invariant every member in chain.members {
      told.has(member) == steps.any(step => step.members.has(member))
    }

    // A block is told whole, so a later step can't take one of its electives again.
    invariant every member in told {
      every other in chain.members {
        if are_side_by_side(lessons[member], lessons[other]) { told.has(other) }
      }
    }

    if steps.any(step => step.members.has(id)) { continue }
    members =
      chain.members.filter(other => other == id or are_side_by_side(lessons[id], lessons[other]))
    cause = first_cause(members, steps, lessons)
    steps.push(Step { members, cause })
  }

  steps
}

pub spec fn members_of(steps: [Step]) -> [LessonId] { steps.flat_map(step => step.members) }

fn first_cause(members: [LessonId], earlier: [Step], lessons: [Lesson]) -> Cause? {
  for position, step in earlier {
    if lessons[step.members[0]].period == lessons[members[0]].period { continue }
    wanted = step.members.flat_map(
      mover => members.flat_map(id => shared_resources(lessons[mover], lessons[id]))
    )
    if wanted.first() is some(resource) { return Cause { step: position, resource } }
  }

  none
}

// A class has a subject more than once in a day. That's allowed, but worth knowing.
pub data Repeat { class: Class, subject: Subject, day: Day }

// The repeats that the chain would bring about, leaving out those that the week already has.
pub fn new_repeats(chain: Chain, lessons: [Lesson]) -> List<Repeat> {
  require every id in chain.members { id < lessons.size }
  claim names_every_repeat(result, lessons, chain.applied_to(lessons))

  repeats_gained(lessons, chain.applied_to(lessons), chain.members)
}

// The same for any number of chains, which turn `lessons` into `after` by moving just `movers`.
pub fn repeats_gained(lessons: [Lesson], after: [Lesson], movers: [LessonId]) -> List<Repeat> {
  require after.size == lessons.size and every id in movers { id < lessons.size }
  proved require every id, was in lessons { movers.has(id) or after[id] == was }
  claim names_every_repeat(result, lessons, after)

  var repeats = List<Repeat>()
  for at, id in movers {
    invariant every done in movers[..at] {
      every form in all_forms {
        if after[done].class.overlaps(form)
            and times_that_day(form, after[done], after)
              > max(1, times_that_day(form, after[done], lessons)) {
          repeats.has(Repeat {
            class: after[done].class,
            subject: after[done].subject,
            day: after[done].period.day,
          })
        }
      }
    }

    moved = after[id]
    repeat = Repeat { class: moved.class, subject: moved.subject, day: moved.period.day }
    is_new = moved.class.forms().any(
      form => times_that_day(form, moved, after) > max(1, times_that_day(form, moved, lessons))
    )
    if is_new and not repeats.has(repeat) { repeats.push(repeat) }
  }

  // A repeat can only be gained where one of the chain's lessons arrives.
  prove every form in all_forms {
    every subject: Subject {
      every day: Day {
        if periods_with(form, subject, day, after) > periods_with(form, subject, day, lessons) {
          any id in movers {
            after[id].class.overlaps(form)
              and after[id].subject == subject
              and after[id].period.day == day
          }
        }
      }
    }
  }

  repeats
}

// No form gains a repeat that isn't named, in any subject on any day.
pub spec fn names_every_repeat(named: [Repeat], before: [Lesson], after: [Lesson]) -> Bool {
  every form in all_forms {
    every subject: Subject {
      every day: Day {
        if periods_with(form, subject, day, after)
            > max(1, periods_with(form, subject, day, before)) {
          named.any(it => it.class.overlaps(form) and it.subject == subject and it.day == day)
        }
      }
    }
  }
}

// In how many of a day's periods the form has the subject.
spec fn periods_with(form: Class, subject: Subject, day: Day, lessons: [Lesson]) -> Int {
  day.periods().count(
    period => lessons.any(
      it => it.period == period and it.subject == subject and it.class.overlaps(form)
    )
  )
}

// This counts periods, since a pupil takes just one of the lessons that are side by side.
fn times_that_day(form: Class, like: Lesson, lessons: [Lesson]) -> Int {
  claim result == periods_with(form, like.subject, like.period.day, lessons)

  taken = lessons.filter(it => it.subject == like.subject and it.class.overlaps(form))
  prove every period: Period {
    taken.any(it => it.period == period) == lessons.any(
      it => it.period == period and it.subject == like.subject and it.class.overlaps(form)
    )
  }

  like.period.day.periods().count(period => taken.any(it => it.period == period))
}
