// The timetable that's being worked on.
import ./problems { problems_in }
import ./rows { rows_of }
import ./sample { sample_week }

pub var week = sample_week
pub live problems = problems_in(@week)
pub live rows = rows_of(@week, @problems, sample_week)
