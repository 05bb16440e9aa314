// The subjects, staff, rooms and classes of Larkfield School, which is invented. Each is listed in
// the order that its column sorts by.

pub table Subject | label: Str  | short: Str {
  art             | "Art"       | "Art"
  biology         | "Biology"   | "Bio"
  chemistry       | "Chemistry" | "Chem"
  computing       | "Computing" | "Comp"
  drama           | "Drama"     | "Drama"
  english         | "English"   | "English"
  french          | "French"    | "French"
  geography       | "Geography" | "Geog"
  history         | "History"   | "History"
  maths           | "Maths"     | "Maths"
  music           | "Music"     | "Music"
  pe              | "PE"        | "PE"
  physics         | "Physics"   | "Physics"
}

pub table Teacher | label: Str    | subject: Subject {
  abara           | "Mr Abara"    | :maths
  bell            | "Miss Bell"   | :music
  chen            | "Ms Chen"     | :maths
  dubois          | "Mme Dubois"  | :french
  evans           | "Mr Evans"    | :pe
  fraser          | "Mrs Fraser"  | :english
  gill            | "Mr Gill"     | :geography
  haddad          | "Ms Haddad"   | :history
  iqbal           | "Dr Iqbal"    | :physics
  joyce           | "Mr Joyce"    | :english
  kowalski        | "Ms Kowalski" | :art
  laurent         | "M. Laurent"  | :french
  moss            | "Mrs Moss"    | :biology
  nakamura        | "Mr Nakamura" | :computing
  okafor          | "Dr Okafor"   | :chemistry
  price           | "Ms Price"    | :drama
}

pub table Room | label: Str {
  art_room     | "Art room"
  gym          | "Gym"
  hall         | "Hall"
  it_suite     | "IT suite"
  lab_1        | "Lab 1"
  lab_2        | "Lab 2"
  music_room   | "Music room"
  pool         | "Pool"
  room_1       | "Room 1"
  room_2       | "Room 2"
  room_3       | "Room 3"
  room_4       | "Room 4"
  room_5       | "Room 5"
  room_6       | "Room 6"
  room_7       | "Room 7"
}

// Each year has two forms. In Years 10 and 11, they mix for their electives.
pub table Class | label: Str | year: Int | is_mixed: Bool {
  y7a           | "7A"       | 7         | false
  y7b           | "7B"       | 7         | false
  y8a           | "8A"       | 8         | false
  y8b           | "8B"       | 8         | false
  y9a           | "9A"       | 9         | false
  y9b           | "9B"       | 9         | false
  y10a          | "10A"      | 10        | false
  y10b          | "10B"      | 10        | false
  y10           | "10A+B"    | 10        | true
  y11a          | "11A"      | 11        | false
  y11b          | "11B"      | 11        | false
  y11           | "11A+B"    | 11        | true
}

// Whether some pupil is in both classes.
pub fn Class.overlaps(self, other: Class) -> Bool {
  self == other or (@year == other.year and (@is_mixed or other.is_mixed))
}

pub const all_forms: List<Class> = Class.all.filter(class => not class.is_mixed)

// The forms that the class takes its pupils from.
pub fn Class.forms(self) -> List<Class> { all_forms.filter(form => form.overlaps(self)) }

expect Class.y10.forms() == [:y10a, :y10b] and Class.y10a.forms() == [:y10a]
expect Class.all.filter(other => Class.y7a.overlaps(other)) == [:y7a]
expect Class.all.filter(other => Class.y10b.overlaps(other)) == [:y10b, :y10]
expect Class.all.filter(other => Class.y11.overlaps(other)) == [:y11a, :y11b, :y11]
