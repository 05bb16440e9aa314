// A chain drawn as a zigzag between its two periods. The table under it says the same in words.
import ./chain { Chain }
import ./steps { Step }
import ./subject_tag { SubjectIcon }
import ./timetable { Timetable }
import ./week { Period }
import ./wording { resource_name, step_title }
import ./zigzag { Corner, columns_needed, gap_height, line_between, spots_for }

const least_column_pixels = 56
const most_column_pixels = 120

pub view ChainPicture(chain: Chain, steps: List<Step>, week: Timetable) {
  live spots = spots_for(steps)
  live width = columns_needed(@spots)
  live percents = @spots.map(spot => 100.0 * F64(spot.column) / F64(@width))

  <div class="chain-picture" aria-hidden="true" tabindex="-1">
    <div class="lane-names">
      <LaneName from={chain.from} to={chain.to}/>
      <LaneName from={chain.to} to={chain.from}/>
    </div>
    <div
      class="lanes"
      style.min-width="{@width * least_column_pixels}px"
      style.max-width="{@width * most_column_pixels}px"
    >
      for at, step in steps key at {
        subject = week.lessons[step.leader(week.lessons)].subject
        <div
          class="step subject-{subject.name}"
          class.upper={@spots[at].is_upper}
          style.animation-delay="{at * 60}ms"
        >
          if step.cause is some(cause) {
            <Link
              corners={line_between(@spots[cause.step], @spots[at])}
              width={@width}
              left={@percents[at]}
              label={resource_name(cause.resource)}
            />
          }
          <Node step={step} chain={chain} week={week} left={@percents[at]}/>
        </div>
      }
    </div>
  </div>
}

view LaneName(from: Period, to: Period) {
  <span>"{from.label()} → "<strong>{to.label()}</strong></span>
}

// A line and its label have the color of the lesson that they lead to.
view Link(corners: List<Corner>, width: Int, left: F64, label: Text) {
  <svg class="link-line" viewBox="0 0 {width} {gap_height}" preserveAspectRatio="none">
    <polyline points={corners.map(it => "{it.column},{it.y}").join(" ")}/>
  </svg>
  <span class="link-label" style.left="{left}%">{label}</span>
}

view Node(step: Step, chain: Chain, week: Timetable, left: F64) {
  is_culprit = step.members.any(id => week.obstacle_at(id, chain) is not none)

  <div class="node" class.culprit={is_culprit} style.left="{left}%">
    <span class="node-icons">
      for id in step.members { <SubjectIcon subject={week.lessons[id].subject}/> }
    </span>
    <span class="node-name">{step_title(step, week.lessons)}</span>
  </div>
}
