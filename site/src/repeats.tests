import ./chain { follow }
import ./examples { Draw, Pick, crowded, short_chain, taught, with_electives }

test "a repeat is only mentioned if the chain brings it about" {
  to_monday = follow(short_chain, 2, :mon2)
  expect new_repeats(to_monday, short_chain)
    == [Repeat { class: :y8b, subject: :french, day: :monday }]
  repeating = to_monday.applied_to(short_chain)
  expect new_repeats(follow(repeating, 2, :mon3), repeating).is_empty()
}

test "over several chains, a repeat only counts if it's still there at the end" {
  repeating = follow(short_chain, 2, :mon2).applied_to(short_chain)
  kept = follow(repeating, 2, :mon3).applied_to(repeating)
  expect repeats_gained(short_chain, kept, [2])
    == [Repeat { class: :y8b, subject: :french, day: :monday }]
  taken_away = follow(repeating, 5, :wed1).applied_to(repeating)
  expect repeats_gained(short_chain, taken_away, [2, 5]).is_empty()
}

test "a form's own lesson repeats its year's elective" {
  lessons = with_electives + [taught(:history, :y10a, :haddad, :room_6, :mon1)]
  expect new_repeats(follow(lessons, 4, :fri2), lessons)
    == [Repeat { class: :y10a, subject: :history, day: :friday }]
}

test "two sets of one subject, side by side, aren't a repeat" {
  var lessons = with_electives
  lessons[1].subject = :history
  expect new_repeats(follow(lessons, 0, :wed1), lessons).is_empty()
}

// What a pupil in the form would count on their own timetable.
fn sittings(form: Class, subject: Subject, day: Day, lessons: [Lesson]) -> Int {
  day.periods().count(
    period => lessons.any(
      it => it.period == period
        and it.subject == subject
        and it.class.year == form.year
        and (it.class == form or it.class.is_mixed)
    )
  )
}

test "a warning covers each form that gains a repeat, and there's none for nobody" (
  draws: [(Draw, Pick); 8],
) {
  lessons = draws.map(((draw, pick)) => {
    it = crowded(draw)
    period = it.period.day.periods()[pick % 2]
    subject = if pick < 6 { Subject.art } else { Subject.music }
    Lesson { ..it, subject, period, block: it.block.map(block => block + pick % 2) }
  })

  chain = follow(lessons, 0, if draws[0].0.is_late { Period.tue1 } else { Period.fri1 })
  after = chain.applied_to(lessons)
  var gained = List<Repeat>()
  for form in all_forms {
    for subject in [Subject.art, :music] {
      for day in Day.all {
        times = sittings(form, subject, day, after)
        if times > 1 and times > sittings(form, subject, day, lessons) {
          gained.push(Repeat { class: form, subject, day })
        }
      }
    }
  }

  warned =
    new_repeats(chain, lessons).map(it => it.class.forms().map(class => Repeat { ..it, class }))
  for repeat in gained { expect warned.any(covered => covered.has(repeat)) }
  for covered in warned { expect covered.any(repeat => gained.has(repeat)) }
}
