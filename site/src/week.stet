// The school week: five days of five periods.

pub const periods_a_day = 5
pub const periods_a_week = 25

pub table Day | label: Str  | short: Str {
  monday      | "Monday"    | "Mon"
  tuesday     | "Tuesday"   | "Tue"
  wednesday   | "Wednesday" | "Wed"
  thursday    | "Thursday"  | "Thu"
  friday      | "Friday"    | "Fri"
}

// Periods are counted through the whole week, so 0 is Monday's first and 24 is Friday's last.
pub type Period = Int where 0 <= it < periods_a_week

pub fn Day.periods(self) -> List<Period> {
  var periods = List<Period>()
  for offset in 0..periods_a_day { periods.push(Int(self) * periods_a_day + offset) }
  periods
}

pub const all_periods: List<Period> = Day.all.flat_map(day => day.periods())

pub fn day_of(period: Period) -> Day { Day.all[period / periods_a_day] }

pub fn number_in_day(period: Period) -> Int { period % periods_a_day + 1 }

pub fn period_name(period: Period) -> Text { "{day_of(period).short} {number_in_day(period)}" }

expect period_name(0) == "Mon 1" and period_name(7) == "Tue 3" and period_name(24) == "Fri 5"
expect Day.friday.periods() == [20, 21, 22, 23, 24]
expect all_periods.size == periods_a_week
