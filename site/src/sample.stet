// The week that the page opens with. It fitted perfectly until Dr Okafor gave up Fridays.
import ./lesson { Lesson }
import ./school { Class, Room, Subject, Teacher }
import ./timetable { TimeOff, Timetable }
import ./week { Day, Period }

const courses: Str = embed "sample_week.txt"

pub const sample_week: Timetable = Timetable.of(read_lessons(courses), agreed_time_off())
  else panic("each block is read from one period")

fn agreed_time_off() -> List<TimeOff> {
  time_off(:okafor, Day.friday.periods())
    + time_off(:laurent, Day.monday.periods() + Day.thursday.periods())
    + time_off(:bell, Day.wednesday.periods())
    + time_off(:price, Day.monday.periods())
    + time_off(:nakamura, [:tue4, :tue5, :thu4, :thu5])
    + time_off(:moss, [:mon1, :tue1, :wed1])
    + time_off(:iqbal, [:wed4, :wed5])
}

fn time_off(teacher: Teacher, periods: [Period]) -> List<TimeOff> {
  periods.map(period => TimeOff { teacher, period })
}

fn read_lessons(text: Str) -> List<Lesson> {
  text.lines()
    .filter(line => not line.is_blank() and not line.starts_with("#"))
    .flat_map(line => read_course(line))
}

fn read_course(line: Str) -> List<Lesson> {
  words = line.words().list()
  class = Class.from_name(words[0]) else panic("a course has an unknown class")
  subject = Subject.from_name(words[1]) else panic("a course has an unknown subject")
  teacher = Teacher.from_name(words[2]) else panic("a course has an unknown teacher")
  room = Room.from_name(words[3]) else panic("a course has an unknown room")
  words[4..].map(word => {
    period = Period.from_name(word.replace("*", "")) else panic("a course has an unknown period")
    block = if class.is_mixed { some(class.year * Period.all.size + Int(period)) } else { none }
    Lesson { subject, class, teacher, room, period, block, is_pinned: word.ends_with("*") }
  })
}
