import ./chain { follow }
import ./examples { short_chain, taught, with_electives }
import ./week { Day }

test "a story tells a short chain in full, and counts what it leaves out" {
  expect story_of(follow(short_chain, 0, :wed1), short_chain) == "Nothing is in the way."
  expect story_of(follow(short_chain, 0, :tue1), short_chain)
    == "Sends 10A French back to Fri 1, which displaces 8B French."
  expect story_of(follow(short_chain, 1, :fri1), short_chain)
    == "Sends 10A Chemistry back to Tue 1, and moves 1 more."
  expect story_of(follow(with_electives, 2, :fri1), with_electives)
    == "Sends the Year 10 electives back to Tue 1, which displaces 10B Maths."
}

test "in a block, the elective that's said to free a room is the one that has it" {
  // The chain reaches Art first, by its teacher, but the block is told as making way in Room 7.
  lessons = [
    taught(:french, :y7a, :dubois, :room_6, :fri1),
    Lesson { ..taught(:history, :y10, :haddad, :room_6, :tue1), block: 1 },
    Lesson { ..taught(:geography, :y10, :gill, :room_7, :tue1), block: 1 },
    taught(:art, :y7a, :kowalski, :art_room, :tue1),
    Lesson { ..taught(:art, :y11, :kowalski, :art_room, :fri1), block: 2 },
    Lesson { ..taught(:drama, :y11, :price, :room_7, :fri1), block: 2 },
  ]
  told = steps_of(follow(lessons, 0, :tue1), lessons)
  expect reason_for_move(4, told, lessons) == "Stays beside Drama"
  expect reason_for_move(5, told, lessons) == "Frees Room 7 for the Year 10 electives"
}

test "each class, teacher and room is found by its name, and no subject is taken for one" {
  expect all_resources.size == 12 + 16 + 15
  for resource in all_resources { expect resource_named(resource_name(resource)) == resource }
  for subject in Subject.all { expect resource_named(subject.label) is none }
}

test "a refusal names its culprit" {
  refused = follow(short_chain, 0, :tue1)
  expect refusal(:pinned(1), refused, short_chain) == "10A French is pinned to Tue 1."
  expect refusal(:time_off(1), refused, short_chain)
    == "Mme Dubois is off on Fri 1, where 10A French would go."
  expect refusal(:carried_clash(0, 2), refused, short_chain)
    == "10A Chemistry and 8B French would take their clash with them."
}

test "a clash names all that's double-booked" {
  expect complaint([:clash(1, 2)], short_chain) == "Clash: Mme Dubois"
  expect complaint([:clash(1, 5)], short_chain) == "Clash: Mme Dubois, Room 5"
  expect complaint([:stranded(1), :clash(1, 2), :clash(1, 5)], short_chain)
    == "Clash: Mme Dubois, Room 5; Mme Dubois is off"
}

test "a long list of repeats is given in full" {
  repeats = Day.all.map(day => Repeat { class: :y7a, subject: :pe, day })
  expect repeat_warning(repeats)
    == "More than once in a day: 7A PE (Mon), 7A PE (Tue), 7A PE (Wed), 7A PE (Thu), 7A PE (Fri)."
}

test "a chain that's left out names all those that it needs, by their numbers" {
  expect left_out_note([]) == "Left out" and left_out_note([0]) == "Left out: needs chain 1"
  expect left_out_note([0, 2]) == "Left out: needs chains 1 and 3"
  expect left_out_note([0, 2, 3]) == "Left out: needs chains 1, 3 and 4"
}
