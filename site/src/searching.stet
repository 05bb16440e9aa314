// The rooms and periods that a search names. The table looks for each word by itself, so without
// these "Room 1" would find any lesson that has a 1 and is in a room.
import text_search
import unicode
import ./rows { Row }
import ./school { Room }
import ./week { Period }

pub data Named { rooms: List<Room>, periods: List<Period> }

const numbered_rooms = Room.all.filter(room => room.label.bytes.any(byte => byte.is_digit()))

pub fn named_in(search: Str) -> Named {
  words = " {unicode.words(text_search.fold(search)).join(" ")} "
  Named {
    rooms: numbered_rooms.filter(room => has_whole(words, room.label)),
    periods: Period.all.filter(
      it => has_whole(words, it.label()) or has_whole(words, "{it.day.label} {it.number}")
    ),
  }
}

// `words` are in lower case, with one space on each side of each.
fn has_whole(words: Str, name: Str) -> Bool { words.contains(" {name.lower_ascii()} ") }

// Each one narrows the search, as any other word does, so two rooms leave nothing.
pub fn Named.narrow(self, rows: [Row]) -> List<Row> {
  rows.filter(row => @rooms.all(it => it == row.room) and @periods.all(it => it == row.period))
}
