test "every numbered room and every period is named by its whole words, and no other is" {
  for room in Room.all {
    is_numbered = room is not (:art_room | :gym | :hall | :it_suite | :music_room | :pool)
    for search in spellings(room.label) {
      expect named_in(search) == Named { rooms: if is_numbered { [room] } else { [] }, periods: [] }
    }
  }

  for period in Period.all {
    for search in spellings(period.label()) + spellings("{period.day.label} {period.number}") {
      expect named_in(search) == Named { rooms: [], periods: [period] }
    }
  }
}

fn spellings(name: Str) -> List<Text> {
  [name, name.upper_ascii(), name.replace(" ", " \u{a0}"), "7a {name.lower_ascii()} maths"]
}

test "part of a word, a number that nothing has, or words apart name nothing" {
  search = each(
    "",
    "room",
    "1 room",
    "roo 1",
    "room 10a",
    "room 9",
    "lab 3",
    "frid 2",
    "fri 6",
    "fri maths 2",
  )
  expect named_in(search) == Named { rooms: [], periods: [] }
}

expect named_in("lab 2 tue 2") == Named { rooms: [:lab_2], periods: [:tue2] }
