expect turn(359, 1) == 2
expect turn(0, 360) == 0
expect turn(90, 270) == 180 and turn(270, 90) == 180

fn for_an_hour_each(directions: [Degrees]) -> Degrees? {
  prevailing(directions.map(direction => Breeze { direction, minutes: 60 }))
}

test "winds on either side of north prevail from the north" {
  expect for_an_hour_each([359, 1]) == 0
  expect for_an_hour_each([340, 10]) == 355
}

test "no wind prevails if there was none, or if it canceled out" {
  expect for_an_hour_each([]) is none
  expect for_an_hour_each([90, 270]) is none
  expect for_an_hour_each([0, 120, 241]) is none
}

test "a wind counts for as long as it blew" {
  (brief, lasting) = (Breeze { direction: 90, minutes: 5 }, Breeze { direction: 270, minutes: 60 })
  expect prevailing([brief, brief, lasting]) == 270
}

test "a steady wind prevails exactly" (direction: Degrees) {
  expect for_an_hour_each([direction, direction]) is some(found) and turn(found, direction) == 0
}
