// The timetable as a CSV file, to hand on to the school office.
import csv
import ./rows { Row }

pub fn as_csv(rows: [Row]) -> Text {
  var writer = csv.Writer.for_people(',')
  writer.write_row(["Day", "Period", "Class", "Subject", "Teacher", "Room", "Pinned", "Note"])
  for row in rows.sorted_by(it => Int(it.period)) {
    pinned = if row.is_pinned { "Yes" } else { "" }
    writer.write_row([
      row.day.label,
      "{row.period.number}",
      row.class.label,
      row.subject.label,
      row.teacher.label,
      row.room.label,
      pinned,
      row.note,
    ])
  }

  writer.take_text()
}
