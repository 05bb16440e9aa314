import ./lesson { clash }

test "every form has exactly one lesson or block in every period" {
  for form in Class.all.filter(class => not class.is_mixed) {
    for period in Period.all {
      found = sample_week.lessons.filter(it => it.period == period and it.class.overlaps(form))
      expect found.size == if found.all(it => it.block is none) { 1 } else { 3 }
    }
  }
}

test "nothing clashes" {
  lessons = sample_week.lessons
  expect lessons.size == 262
  for id, later in lessons {
    expect not lessons[..id].any(earlier => clash(earlier, later))
  }
}

test "only Dr Okafor's four Friday lessons fall in time off" {
  stranded = sample_week.lessons.filter(it => sample_week.is_off(it.teacher, it.period))
  expect stranded.size == 4
  expect stranded.all(it => it.teacher == :okafor and it.period.day == :friday)
}
