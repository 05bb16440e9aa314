// A chain drawn as a zigzag between its two periods. The table under it says the same in words.
import ./chain { Chain }
import ./steps { Step }
import ./subject_tag { SubjectIcon }
import ./timetable { Timetable }
import ./week { Period }
import ./wording { lesson_name, resource_name }
import ./zigzag { columns_needed, spots_for }

const least_column_pixels = 56
const most_column_pixels = 120

pub view ChainPicture(chain: Chain, steps: List<Step>, week: Timetable) {
  live spots = spots_for(steps)
  live width = columns_needed(@spots)
  live percents = @spots.map(spot => 100.0 * F64(spot.column) / F64(@width))

  <div class="chain-picture" aria-hidden="true" tabindex="-1">
    <div class="lane-names">
      <LaneName from={chain.from} to={chain.to}/>
      <LaneName from={chain.to} to={chain.from}/>
    </div>
    <div
      class="lanes"
      style.min-width="{@width * least_column_pixels}px"
      style.max-width="{@width * most_column_pixels}px"
    >
      for at, step in steps key at {
        is_upper = @spots[at].is_upper
        <div class="step" class.upper={is_upper} style.animation-delay="{at * 60}ms">
          if step.cause is some(cause) {
            <Link
              from={@percents[cause.step]}
              to={@percents[at]}
              is_rising={is_upper}
              label={resource_name(cause.resource)}
            />
          }
          <Node step={step} chain={chain} week={week} left={@percents[at]}/>
        </div>
      }
    </div>
  </div>
}

view LaneName(from: Period, to: Period) {
  <span>"{from.label()} → "<strong>{to.label()}</strong></span>
}

// `from` and `to` are percentages of the width. The label is nearer the end, where the links from
// one cause have spread apart.
view Link(from: F64, to: F64, is_rising: Bool, label: Text) {
  (start, end) = if is_rising { (100, 0) } else { (0, 100) }

  <svg class="link-line"><line x1="{from}%" y1="{start}%" x2="{to}%" y2="{end}%"/></svg>
  <span class="link-label" style.left="{from + (to - from) * 0.68}%">{label}</span>
}

view Node(step: Step, chain: Chain, week: Timetable, left: F64) {
  first = week.lessons[step.members[0]]
  is_culprit = step.members.any(id => week.obstacle_at(id, chain) is not none)

  <div class="node" class.culprit={is_culprit} style.left="{left}%">
    <span class="node-icons">
      for id in step.members { <SubjectIcon subject={week.lessons[id].subject}/> }
    </span>
    <span class="node-name">
      if step.members.size == 1 {
        {lesson_name(first)}
      } else {
        "Year {first.class.year} electives"
      }
    </span>
  </div>
}
