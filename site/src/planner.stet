// The lesson whose period is open, and the alternative that's being previewed. Only an id and a
// period are kept, and the rest follows the timetable, so a preview is never out of date.
import ./alternatives { Alternative, alternatives_for }
import ./desk
import ./lesson { LessonId }
import ./sheet
import ./week { Period }

pub var opened: LessonId? = none
pub var destination: Period? = none

pub live offered: List<Alternative> = if @opened is some(id) {
  alternatives_for(desk.week, id)
} else {
  []
}

pub live chosen: Alternative? = @offered.first_where(it => it.chain.to == @destination)

pub fn open(id: LessonId) {
  (@opened, @destination) = (id, none)
  sheet.go_to(id, "period")
}

pub fn choose(period: Period) { @destination = period }

pub fn accept() {
  (some(id), some(period)) = (@opened, @destination) else return
  desk.move(id, period)
  sheet.go_to(id, "period")
  close()
}

// Leaves the preview for the alternatives, or the alternatives for the table.
pub fn go_back() {
  if @chosen is some(offer) {
    Window.focus("offer-{offer.chain.to.name}")
    @destination = none
  } else if @opened is not none {
    close()
  }
}

pub fn close() {
  (@opened, @destination) = (none, none)
  sheet.focus()
}
