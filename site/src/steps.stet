// A chain as a person would tell it: what displaces what, and over whom.
import ./chain { Chain }
import ./lesson { Lesson, LessonId, Resource, are_side_by_side, shared_resources }

// One lesson, or one block of electives. Only the first step has no cause.
pub data Step { members: List<LessonId>, cause: Cause? }

// `step` is the position of the earlier step that needs the resource.
pub data Cause { step: Size, resource: Resource }

// The member that was asked to move or is in the way. The rest of its block just go along.
pub fn Step.leader(self, lessons: [Lesson]) -> LessonId {
  cause = @cause else return @members[0]
  @members.first_where(id => lessons[id].needs(cause.resource))
    else panic("a step is displaced over something that it needs")
}

pub fn steps_of(chain: Chain, lessons: [Lesson]) -> List<Step> {
  require every id in chain.members { id < lessons.size }

  // The steps have every member of the chain, once each, and no other lesson.
  claim every id in chain.members { members_of(result).has(id) }
  claim every id in members_of(result) { chain.members.has(id) }
  claim if chain.members.all_distinct(id => id) { members_of(result).all_distinct(id => id) }
  claim every step in result { not step.members.is_empty() }

  var steps = List<Step>()
  for id in chain.members {
    spec told = members_of(steps)

    invariant every member in told { chain.members.has(member) }
    invariant if chain.members.all_distinct(it => it) { told.all_distinct(it => it) }
    invariant every member in chain.members {
      told.has(member) == steps.any(step => step.members.has(member))
    }

    // A block is told whole, so a later step can't take one of its electives again.
    invariant every member in told {
      every other in chain.members {
        if are_side_by_side(lessons[member], lessons[other]) { told.has(other) }
      }
    }

    if steps.any(step => step.members.has(id)) { continue }
    members =
      chain.members.filter(other => other == id or are_side_by_side(lessons[id], lessons[other]))
    cause = first_cause(members, steps, lessons)
    steps.push(Step { members, cause })
  }

  steps
}

pub spec fn members_of(steps: [Step]) -> [LessonId] { steps.flat_map(step => step.members) }

fn first_cause(members: [LessonId], earlier: [Step], lessons: [Lesson]) -> Cause? {
  for position, step in earlier {
    if lessons[step.members[0]].period == lessons[members[0]].period { continue }
    wanted = step.members.flat_map(
      mover => members.flat_map(id => shared_resources(lessons[mover], lessons[id]))
    )
    if wanted.first() is some(resource) { return Cause { step: position, resource } }
  }

  none
}
