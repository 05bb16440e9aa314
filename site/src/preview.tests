import test_tabs { css, wait }
import ./checking { expect_in_reach, expect_moves_as_shown }
import ./driving { choose, open_and_move_chemistry, open_chemistry, open_page, search }
import ./reading { chain_shown, lessons_shown, moves_shown }
import ./sample { sample_week }

with test_tabs

test "a preview gathers the chain's rows, including those that the filter hides" {
  tab = open_chemistry()
  choose(tab, "Tue 4")
  expect tab.texts(css(".preview h2")) == ["4 lessons between Fri 2 and Tue 4"]
  expect chain_shown(tab) == [
    "Chemistry, Fri 2 → Tue 4, 11A, Dr Okafor, Lab 1, Your move",
    "French, Tue 4 → Fri 2, 11A, Mme Dubois, Room 5, Frees 11A for Chemistry",
    "French, Fri 2 → Tue 4, 11B, Mme Dubois, Room 5, Frees Mme Dubois for 11A French",
    "PE, Tue 4 → Fri 2, 11B, Mr Evans, Gym, Frees 11B for French",
  ]
  expect tab.is_visible("Includes 3 hidden by your filter")
  expect tab.texts(css("tr:has([aria-label='Hidden by your filter']) .subject-tag"))
    == ["French", "French", "PE"]
}

test "Move moves just a preview's rows, even if the table is grouped and the filter hides them all" {
  set_time_limit(120s)
  tab = open_chemistry()
  tab.click("Group by Teacher")
  search(tab, "monday")
  choose(tab, "Thu 2")
  expect tab.is_visible("Includes 11 hidden by your filter")
  expect moves_shown(tab).size == 11
  expect_moves_as_shown(tab, "Move 11 lessons", sample_week)
}

test "a preview follows the week if that changes under it, and so does Move" {
  set_time_limit(120s)
  tab = open_and_move_chemistry()
  search(tab, "11a chemistry")
  tab.click("Move 11A Chemistry on Tue 4")
  choose(tab, "Tue 1")
  expect tab.has_text(css(".preview h2"), "between Tue 4 and Tue 1")
  tab.click("Undo")
  expect tab.texts(css(".preview h2")) == ["6 lessons between Fri 2 and Tue 1"]
  expect moves_shown(tab).size == 6
  expect_moves_as_shown(tab, "Move 6 lessons", sample_week)
}

test "with no filter, no row is said to be hidden" {
  tab = open_chemistry()
  tab.click("Show all")
  choose(tab, "Tue 4")
  expect chain_shown(tab).size == 4
  expect tab.count(css(".hidden-count, [aria-label='Hidden by your filter']")) == 0
}

test "going back from a preview leaves the table and its filter as they were" {
  tab = open_chemistry()
  before = lessons_shown(tab)
  choose(tab, "Tue 4")
  tab.click("Back")
  expect tab.is_focused(css(".offer", showing: "Tue 4"))
  expect lessons_shown(tab) == before and chain_shown(tab).is_empty()
}

test "a square of the calendar previews its chain, with a block of electives kept together" {
  tab = open_chemistry()
  tab.click("Thu 2: Moves 11 lessons.")
  expect chain_shown(tab).size == 11
  expect chain_shown(tab)[1..4] == [
    "Art, Thu 2 → Fri 2, 11A+B, Ms Kowalski, Art room, Frees 11A for Chemistry",
    "Music, Thu 2 → Fri 2, 11A+B, Miss Bell, Music room, Stays beside Art",
    "Drama, Thu 2 → Fri 2, 11A+B, Ms Price, Hall, Stays beside Art",
  ]
}

test "a preview warns of a subject that would come twice in a day" {
  tab = open_chemistry()
  choose(tab, "Tue 4")
  expect tab.texts(css(".verdict li"))
    == ["These all fit, with no clash of teacher, class or room."]
  choose(tab, "Tue 1")
  expect tab.texts(css(".verdict .warning"))
    == ["More than once in a day: 10B English (Tue), 8B Maths (Tue)."]
}

test "a preview names every repeat" {
  tab = open_page()
  tab.click(css(".flagged", showing: "7B Chemistry"))
  choose(tab, "Thu 2")
  named =
    tab.texts(css(".verdict .warning"))[0].replace("More than once in a day: ", "").replace(".", "")
  expect named.split_text(", ").list().sorted() == [
    "10A+B Art (Thu)",
    "10A+B Drama (Thu)",
    "10A+B Music (Thu)",
    "11A+B Art (Fri)",
    "11A+B Drama (Fri)",
    "11A+B Music (Fri)",
    "11B English (Thu)",
    "7B English (Fri)",
  ]
}

test "on a phone, the sample's longest warning shows whole, with Back and Move in reach" {
  set_time_limit(120s)
  tab = open_page()
  search(tab, "11a+b drama tuesday")
  tab.click("Move 11A+B Drama on Tue 3")
  expect tab.has_text(css(".offer", showing: "Thu 3"), "12 repeats")
  choose(tab, "Thu 3")
  for (width, height) in [(390, 800), (320, 568), (800, 360)] {
    tab.resize(width, height)
    wait(1s)
    (words, room) =
      (tab.bounding_box(css(".verdict .warning span")), tab.bounding_box(css(".verdict .warning")))
    expect words.y >= 0.0 and words.height <= room.height
    expect_in_reach(tab, ["Back", css(".verdict .primary")], width, height)
  }
}

test "a refused chain marks every culprit, and names the first" {
  tab = open_chemistry()
  choose(tab, "Mon 3")
  expect tab.texts(css(".verdict li"))
    == ["Refused: Dr Okafor is off on Fri 2, where 9A Chemistry would go."]
  expect tab.count(css(".blocked [aria-label='11A Maths is pinned to Mon 3.']")) == 1
}

test "the picture has each lesson in its lane, linked by what it shares with the one before" {
  tab = open_chemistry()
  choose(tab, "Tue 4")
  expect tab.texts(css(".lane-names > span")) == ["Fri 2 → Tue 4", "Tue 4 → Fri 2"]
  expect tab.texts(css(".step.upper .node")) == ["11A Chemistry", "11B French"]
  expect tab.texts(css(".step:not(.upper) .node")) == ["11A French", "11B PE"]
  expect tab.texts(css(".link-label")) == ["11A", "Mme Dubois", "11B"]
  expect tab.attribute(css(".step.upper .link-line"), "viewBox") == "0 0 5 104"
  expect tab.attribute(css(".step.upper polyline"), "points") == "2,120 3,120 3,74 3,30 3,0"
  choose(tab, "Mon 5")
  expect tab.texts(css(".node.culprit")).has("11A English")
}

test "the picture has a block of electives as one step" {
  set_time_limit(120s)
  tab = open_page(1440, 900)
  tab.click(css(".flagged", showing: "11A Chemistry"))
  choose(tab, "Thu 2")
  expect chain_shown(tab).size == 11
  expect tab.texts(css(".node")) == [
    "11A Chemistry", "Year 11 electives", "11B French", "9A Drama", "9A English", "10B English",
    "10B Maths", "8B Maths", "8B Computing",
  ]
  expect tab.texts(css(".link-label"))
    == ["11A", "11B", "Ms Price", "9A", "Mr Joyce", "10B", "Ms Chen", "8B"]
}

test "in a branching chain, each label is by its own lesson, in the room that other lines leave" {
  set_time_limit(120s)
  tab = open_chemistry()
  tab.resize(each(1400, 390), 800)
  choose(tab, "Mon 5")
  wait(2s)
  gap = tab.bounding_box(css(".step:nth-child(2) .link-line"))
  for number in 2..=tab.count(css(".step")) {
    step = ".step:nth-child({number})"
    (label, node) =
      (tab.bounding_box(css("{step} .link-label")), tab.bounding_box(css("{step} .node-icons")))
    expect (label.x + label.width / 2.0 - node.x - node.width / 2.0).abs() < 1.0
    top = if node.y < gap.y { gap.y } else { gap.y + gap.height - 30.0 }
    expect top <= label.y and label.y + label.height <= top + 30.0
    expect label.width < 100.0
  }
}

test "a pin that refuses a chain can be taken out from its preview" {
  tab = open_chemistry()
  search(tab, "11b french friday")
  tab.click("Pin 11B French on Fri 2")
  choose(tab, "Tue 4")
  expect tab.is_visible("Refused: 11B French is pinned to Fri 2.")
  tab.click("Unpin 11B French")
  expect tab.is_enabled("Move 4 lessons")
}

test "the end of a long chain can be scrolled to" {
  tab = open_chemistry()
  tab.resize(1280, 600)
  choose(tab, "Wed 4")
  tab.scroll_by(css(".preview-body"), 0.0, 2000.0)
  last_row = tab.bounding_box(css(".chain-table tr[aria-rowindex='18']"))
  expect 100.0 < last_row.y < tab.bounding_box(css(".verdict")).y
}
