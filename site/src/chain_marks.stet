// The small marks that say how long a chain is, or what stops it, wherever one is listed.
import icons { Icon }
import ./timetable { Obstacle }

// The class that colors a chain of this many lessons.
pub table cost_class(length: Size) -> Literal {
  0..=4  => "cost-low"
  5..=10 => "cost-medium"
  else   => "cost-high"
}

pub view ChainLength(length: Size, children: view() = view() { "Chain of {length}" }) {
  <span class="length {cost_class(length)}">children()</span>
}

pub view ObstacleIcon(obstacle: Obstacle) {
  match obstacle {
    :pinned(_) => <Icon name={icons.pin}/>
    :time_off(_) => <Icon name={icons.coffee}/>
    :carried_clash(_, _) => <Icon name={icons.zap}/>
  }
}
