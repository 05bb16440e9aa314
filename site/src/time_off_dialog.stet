// Marking when a teacher is away. Each click takes effect at once, and can be undone.
import widgets/dialog
import ./desk
import ./school { Teacher }
import ./week { Day, Period }
import ./week_grid { WeekGrid }
import ./wording { lesson_count }

var teacher = Teacher.okafor

live taught = desk.week.lessons.filter(it => it.teacher == @teacher)
live stranded = @taught.count(it => is_off(it.period))

fn is_off(period: Period) -> Bool { desk.week.is_off(@teacher, period) }

pub view TimeOffDialog(on.close) {
  <dialog.Dialog class="time-off" aria-label="Teachers' time off" on.close={on.close()}>
    <div class="stack">
      <h2>"Teachers' time off"</h2>
      <p class="muted">"Click a period, or the name of a day. No chain will put a lesson there."</p>
      <select aria-label="Whose time off" value={edit @teacher}>
        for choice in Teacher.all {
          <option value={choice.name}>"{choice.label} ({choice.subject.label})"</option>
        }
      </select>
      <WeekGrid label="Periods off" square={Square} heading={WholeDay}/>
      <div class="row">
        <p role="status" class.warning={@stranded > 0}>
          "{lesson_count(@taught.size)}, with {@stranded} in time off"
        </p>
        <button class="primary end" on.click={on.close()}>"Done"</button>
      </div>
    </div>
  </dialog.Dialog>
}

view WholeDay(day: Day) {
  is_day_off = day.periods().all(period => is_off(period))

  <button
    class="small"
    aria-label="Off on {day.label}"
    aria-pressed={is_day_off}
    on.click={desk.set_time_off(@teacher, day.periods(), day.label, not is_day_off)}
  >
    {day.short}
  </button>
}

view Square(period: Period) {
  classes = @taught.filter(it => it.period == period).map(it => it.class.label)
  is_teaching = not classes.is_empty()

  <button
    class="square subject-{@teacher.subject.name}"
    class.free={not is_teaching}
    class.taught={is_teaching}
    class.off={is_off(period)}
    class.troubled={is_teaching and is_off(period)}
    aria-label="Off on {period.label()}"
    aria-pressed={is_off(period)}
    on.click={desk.set_time_off(@teacher, [period], period.label(), not is_off(period))}
  >
    {classes.join(", ")}
  </button>
}
