import ./examples { friday_1, short_chain, tuesday_1, with_electives }

test "a chain goes back and forth until nothing more is displaced" {
  expect follow(short_chain, 0, tuesday_1)
    == Chain { from: friday_1, to: tuesday_1, members: [0, 1, 2] }
  expect follow(short_chain, 2, tuesday_1).members == [2, 1, 0]
}

test "a lesson goes alone to a period where nothing is in its way" {
  expect follow(short_chain, 0, 12).members == [0]
}

test "an elective takes the rest of its block along, and they displace others" {
  expect follow(with_electives, 0, tuesday_1).members == [0, 1, 3, 2]
}

test "displacing one elective displaces its whole block" {
  expect follow(with_electives, 2, friday_1).members == [2, 1, 0, 3]
}
