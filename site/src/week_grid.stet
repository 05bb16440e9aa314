// The week as a calendar, with a column for each day.
import ./week { Day, Period }

pub view WeekGrid(label: Str, square: view(Period), heading: view(Day) = DayName) {
  <div class="week-grid" role="group" aria-label={label}>
    <span></span>
    for period in Day.monday.periods() {
      <span class="week-heading" aria-hidden="true">"{period.number}"</span>
    }
    for day in Day.all {
      <span class="week-heading">heading(day)</span>
      for period in day.periods() { square(period) }
    }
  </div>
}

view DayName(day: Day) { "{day.short}" }
