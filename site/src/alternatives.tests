import ./examples { SampleId, stranded_chemistry }
import ./sample { sample_week }

test "the shortest chains come first, and the refused ones last" {
  found = alternatives_for(sample_week, stranded_chemistry)
  expect found.size == 24
  expect found[..5].map(it => it.length()) == [4, 6, 11, 14, 17]
  expect found.map(it => it.is_refused()) == List.filled(5, false) + List.filled(19, true)
}

test "a move does just what its alternative said it would" (id: SampleId) {
  for offered in alternatives_for(sample_week, id) {
    var week = sample_week
    week.move(id, offered.chain.to) catch obstacle {
      expect offered.obstacle == obstacle
      continue
    }

    expect not offered.is_refused()
    for other, was in sample_week.lessons {
      expect (week.lessons[other] != was) == offered.chain.members.has(other)
    }
  }
}
