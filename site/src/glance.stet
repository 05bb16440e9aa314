// One teacher's, class's or room's week at a glance.
import icons { Icon }
import ./desk
import ./lesson { Resource }
import ./proposal
import ./rows { Row }
import ./school { Room, Teacher, all_forms }
import ./week { Period }
import ./week_grid { WeekGrid }
import ./wording { resource_name, resource_named }

const teachers = Teacher.all.map(it => Resource.teacher(it))
const forms = all_forms.map(it => Resource.class(it))
const rooms = Room.all.map(it => Resource.room(it))

var shown = Resource.teacher(:okafor)

fn show(name: Str) {
  @shown = resource_named(name) else panic("each option is a resource's name")
}

pub view Glance() {
  <section class="glance" aria-label="A week at a glance">
    <div class="row">
      <h2>"The week of"</h2>
      <select aria-label="Whose week" value={resource_name(@shown)} on.change={show(value)}>
        <Options label="Teachers" resources={teachers}/>
        <Options label="Classes" resources={forms}/>
        <Options label="Rooms" resources={rooms}/>
      </select>
    </div>
    <WeekGrid label="The week of {resource_name(@shown)}" square={Square}/>
  </section>
}

view Options(label: Str, resources: [Resource]) {
  <optgroup label={label}>
    for name in resources.map(resource_name) { <option value={name}>{name}</option> }
  </optgroup>
}

view Square(period: Period) {
  live taught =
    desk.rows.filter(row => row.period == period and desk.week.lessons[row.id].needs(@shown))

  if not @taught.is_empty() {
    <Taught rows={@taught}/>
  } else if @shown is :teacher(teacher) and desk.week.is_off(teacher, period) {
    <span class="square off" role="img" aria-label="{period.label()}: time off">
      <Icon name={icons.coffee}/>
    </span>
  } else {
    <span class="square free"></span>
  }
}

// Several rows share a square if they're a block of electives, or if they clash.
view Taught(rows: List<Row>) {
  first = rows.first() else return
  names = rows.map(row => row.name()).join(", ")

  <button
    class="square taught subject-{first.subject.name}"
    class.troubled={rows.any(row => row.status.needs_fixing)}
    aria-label="{first.period.label()}: {names}"
    data-tip={names}
    on.click={proposal.open_alternatives(first.id)}
  >
    {caption(rows)}
  </button>
}

fn caption(rows: [Row]) -> Text {
  if rows.size > 1 {
    return if rows.all(row => row.status == :clash) { "Clash" } else { "Elective" }
  }

  if @shown is :class(_) { rows[0].subject.short } else { rows[0].class.label }
}
