// A lesson, and what it means for two of them to clash.
import ./school { Class, Room, Subject, Teacher }
import ./week { Period }

// A lesson's position in its timetable, which never changes.
pub type LessonId = Size

pub data Lesson {
  subject: Subject,
  class: Class,
  teacher: Teacher,
  room: Room,
  period: Period,
  // Electives that are taught side by side have the same block.
  block: Int? = none,
  is_pinned: Bool = false,
}

// Something that can only be in one lesson at a time.
pub type Resource = class(Class) | teacher(Teacher) | room(Room)

pub const all_resources: List<Resource> = Class.all.map(it => Resource.class(it))
  + Teacher.all.map(it => Resource.teacher(it))
  + Room.all.map(it => Resource.room(it))

pub fn Lesson.needs(self, resource: Resource) -> Bool {
  match resource {
    :class(class) => @class.overlaps(class)
    :teacher(teacher) => @teacher == teacher
    :room(room) => @room == room
  }
}

pub fn are_side_by_side(a: Lesson, b: Lesson) -> Bool { a.block is not none and a.block == b.block }

// The rest of a lesson's block.
pub fn companions_of(id: LessonId, lessons: [Lesson]) -> List<LessonId> {
  require id < lessons.size
  claim every other in result { other < lessons.size }
  claim every other, it in lessons {
    result.has(other) == (other != id and it.block is not none and it.block == lessons[id].block)
  }

  var found = List<LessonId>()
  for other, it in lessons {
    if other != id and are_side_by_side(it, lessons[id]) { found.push(other) }
  }

  found
}

// Electives split their class between them, so those in one block have no pupil in common.
pub fn share_pupils(a: Lesson, b: Lesson) -> Bool {
  a.class.overlaps(b.class) and not are_side_by_side(a, b)
}

// Whether the two lessons can't be taught at the same time.
pub fn compete(a: Lesson, b: Lesson) -> Bool {
  a.teacher == b.teacher or a.room == b.room or share_pupils(a, b)
}

pub fn clash(a: Lesson, b: Lesson) -> Bool { a.period == b.period and compete(a, b) }

// What the two lessons compete for.
pub fn shared_resources(a: Lesson, b: Lesson) -> List<Resource> {
  claim result.is_empty() == not compete(a, b)
  claim every resource in result { a.needs(resource) and b.needs(resource) }

  var resources = List<Resource>()
  if share_pupils(a, b) {
    resources.push(:class(if a.class.is_mixed { b.class } else { a.class }))
  }

  if a.teacher == b.teacher { resources.push(:teacher(a.teacher)) }
  if a.room == b.room { resources.push(:room(a.room)) }
  resources
}
