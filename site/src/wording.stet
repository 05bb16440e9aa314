// The sentences that explain chains and problems.
import ./chain { Chain }
import ./leftovers { why_left }
import ./lesson { Lesson, LessonId, Resource, all_resources, shared_resources }
import ./plan { Plan, Stage }
import ./problems { Problem }
import ./repeats { Repeat }
import ./school { Class, Subject }
import ./steps { Step, steps_of }
import ./timetable { Obstacle, Timetable }
import ./week { Period }

pub const elective_note = "An elective, which moves with those beside it"
pub const your_move = "Your move"

// A lesson, its row and a repeat are all named by these two, as in "7B English on Mon 1".
pub fn course_name(class: Class, subject: Subject) -> Text { "{class.label} {subject.label}" }

pub fn on_period(name: Str, period: Period) -> Text { "{name} on {period.label()}" }

pub fn lesson_name(it: Lesson) -> Text { course_name(it.class, it.subject) }

pub fn lesson_and_period(it: Lesson) -> Text { on_period(lesson_name(it), it.period) }

pub fn lost_note(it: Lesson, is_folded: Bool) -> Text {
  why = if is_folded { "had gone into a folded group" } else { "had left your search or filter" }
  "What you typed went to no lesson, since {lesson_name(it)} {why}. "
    + "To choose one, click a cell, or press Up or Down."
}

pub fn lesson_count(count: Int) -> Text { count.with_noun("lesson", "lessons") }

pub fn resource_name(resource: Resource) -> Text {
  match resource {
    :class(class) => class.label
    :teacher(teacher) => teacher.label
    :room(room) => room.label
  }
}

const resources_by_name = Map.of(all_resources, it => (resource_name(it), it))

// The other way round. No two share a name, and none has a subject's.
pub fn resource_named(name: Str) -> Resource? { resources_by_name.get(name) }

pub fn step_title(step: Step, lessons: [Lesson]) -> Text {
  first = lessons[step.members[0]]
  if step.members.size == 1 { lesson_name(first) } else { "Year {first.class.year} electives" }
}

// The title as it goes in a sentence.
fn step_name(step: Step, lessons: [Lesson]) -> Text {
  title = step_title(step, lessons)
  if step.members.size == 1 { title } else { "the {title}" }
}

// Tells the chain's first two knock-on moves, and counts the rest.
pub fn story_of(chain: Chain, lessons: [Lesson]) -> Text {
  told = steps_of(chain, lessons)
  second = told.get(1) else return "Nothing is in the way."
  var story = "Sends {step_name(second, lessons)} back to {chain.from.label()}"
  var untold = chain.members.size - told[0].members.size - second.members.size
  if told.first_where(step => step.cause?.step == 1) is some(third) {
    story += ", which displaces {step_name(third, lessons)}"
    untold -= third.members.size
  }

  if untold == 0 { "{story}." } else { "{story}, and moves {untold} more." }
}

pub fn reason_for_move(
  id: LessonId,
  told: [Step],
  lessons: [Lesson],
  motive: Str = your_move,
) -> Text {
  step =
    told.first_where(it => it.members.has(id)) else panic("each member of a chain is in a step")
  leader = step.leader(lessons)
  if id != leader { return "Stays beside {lessons[leader].subject.label}" }
  cause = step.cause else return motive
  mover = told[cause.step]

  // "Frees 11A for 11A French" would say the class twice.
  is_same_class = mover.members.size == 1 and cause.resource is :class(_)
  name = if is_same_class {
    "{lessons[mover.members[0]].subject.label}"
  } else {
    step_name(mover, lessons)
  }

  "Frees {resource_name(cause.resource)} for {name}"
}

pub fn move_summary(chain: Chain, lessons: [Lesson]) -> Text {
  moved = "Moved {lesson_name(lessons[chain.members[0]])} to {chain.to.label()}"
  if chain.members.size == 1 { moved } else { "{moved}, in a chain of {chain.members.size}" }
}

// This follows "Fixes" or "Fixed".
pub fn plan_summary(plan: Plan) -> Text {
  chains = plan.stages.size.with_noun("chain", "chains")
  "{lesson_count(plan.fixed().size)} in {chains}, moving {lesson_count(plan.moved().size)}"
}

// What a plan's chain is for. One that makes room does so for the lesson that starts the next.
pub fn purpose_of(at: Size, stages: [Stage]) -> Text {
  stage = stages[at]
  if stage.fixed.is_empty() {
    next = stages[at + 1]
    return "Makes room for {lesson_and_period(next.week.lessons[next.chain.members[0]])}"
  }

  "Fixes {stage.fixed.map(id => lesson_and_period(stage.week.lessons[id])).join(", ")}"
}

// What's said of a chain that's left out. `needed` are the positions of those that it relies on.
pub fn left_out_note(needed: [Size]) -> Text {
  numbers = needed.map(at => "{at + 1}")
  last = numbers.last() else return "Left out"
  if numbers.size == 1 { return "Left out: needs chain {last}" }
  "Left out: needs chains {numbers[..numbers.size - 1].join(", ")} and {last}"
}

pub fn reason_left(id: LessonId, week: Timetable, fixable: [LessonId]) -> Text {
  match why_left(id, week, fixable) {
    :chain_left_out => "Its chain is left out."
    :pinned => "It's pinned."
    :overbooked(lessons, working_periods) => {
      periods = working_periods.with_noun("working period", "working periods")
      "{week.lessons[id].teacher.label} has {lesson_count(lessons)} and {periods}."
    }
    :no_way_found => "No way was found in two chains."
  }
}

pub fn refusal(obstacle: Obstacle, chain: Chain, lessons: [Lesson]) -> Text {
  match obstacle {
    :pinned(id) => "{lesson_name(lessons[id])} is pinned to {lessons[id].period.label()}."
    :time_off(id) => {
      it = lessons[id]
      destination = chain.opposite(it.period)
      "{it.teacher.label} is off on {destination.label()}, where {lesson_name(it)} would go."
    }
    :carried_clash(a, b) =>
      "{lesson_name(lessons[a])} and {lesson_name(lessons[b])} would take their clash with them."
  }
}

pub fn repeat_warning(repeats: [Repeat]) -> Text {
  names = repeats.map(it => "{course_name(it.class, it.subject)} ({it.day.short})")
  "More than once in a day: {names.join(", ")}."
}

// `problems` are all of one lesson's.
pub fn complaint(problems: [Problem], lessons: [Lesson]) -> Text {
  var contested = List<Resource>(), parts = List<Text>()
  for problem in problems {
    match problem {
      :stranded(id) => parts.push("{lessons[id].teacher.label} is off")
      :clash(a, b) => for resource in shared_resources(lessons[a], lessons[b]) {
        if not contested.has(resource) { contested.push(resource) }
      }
    }
  }

  if not contested.is_empty() {
    parts.insert(0, "Clash: {contested.map(resource_name).join(", ")}")
  }

  parts.join("; ")
}
