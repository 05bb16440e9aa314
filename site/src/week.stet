// The school week: five days of five periods.

pub table Day | label: Str  | short: Str {
  monday      | "Monday"    | "Mon"
  tuesday     | "Tuesday"   | "Tue"
  wednesday   | "Wednesday" | "Wed"
  thursday    | "Thursday"  | "Thu"
  friday      | "Friday"    | "Fri"
}

pub table Period | day: Day   | number: Int {
  mon1           | :monday    | 1
  mon2           | :monday    | 2
  mon3           | :monday    | 3
  mon4           | :monday    | 4
  mon5           | :monday    | 5
  tue1           | :tuesday   | 1
  tue2           | :tuesday   | 2
  tue3           | :tuesday   | 3
  tue4           | :tuesday   | 4
  tue5           | :tuesday   | 5
  wed1           | :wednesday | 1
  wed2           | :wednesday | 2
  wed3           | :wednesday | 3
  wed4           | :wednesday | 4
  wed5           | :wednesday | 5
  thu1           | :thursday  | 1
  thu2           | :thursday  | 2
  thu3           | :thursday  | 3
  thu4           | :thursday  | 4
  thu5           | :thursday  | 5
  fri1           | :friday    | 1
  fri2           | :friday    | 2
  fri3           | :friday    | 3
  fri4           | :friday    | 4
  fri5           | :friday    | 5
}

pub fn Day.periods(self) -> List<Period> { Period.all.filter(period => period.day == self) }

pub fn Period.label(self) -> Text { "{@day.short} {@number}" }

expect Period.tue3.label() == "Tue 3"
expect Day.friday.periods() == [:fri1, :fri2, :fri3, :fri4, :fri5]
