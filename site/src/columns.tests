test "the start of any name, or of a word in one, leads to a name that starts that way" {
  for options in [subjects, classes, teachers, rooms] {
    expect matching(options, " ") == options
    for meant in options {
      expect matching(options, meant.label)[0] == meant
      for at, word in meant.label.words().list() {
        for length in 1..=word.size {
          typed = word.first_bytes(length).lower_ascii()
          found = matching(options, typed)
          first = found[0].label.lower_ascii()
          expect found.has(meant) and " {first}".contains(" {typed}")
          expect at > 0 or first.starts_with(typed)
        }
      }
    }
  }
}

test "a name is typed in full only if nothing is missing or added" {
  for options in [subjects, classes, teachers, rooms] {
    for meant in options {
      name = meant.label
      for typed in [name, name.lower_ascii(), "  {name.upper_ascii()} "] {
        expect named_in_full(options, typed) == meant
      }

      for typed in ["", "{name[1..]}", "{name[..name.size - 1]}", "{name}x"] {
        expect named_in_full(options, typed) is none
      }
    }
  }
}
