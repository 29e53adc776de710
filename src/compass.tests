expect turn(359, 1) == 2
expect turn(0, 360) == 0
expect turn(90, 270) == 180 and turn(270, 90) == 180

fn for_an_hour_each(directions: [Degrees]) -> Degrees? {
  prevailing(directions.map(direction => Breeze { direction, minutes: 60 }))
}

test "winds on either side of north prevail from the north" {
  expect for_an_hour_each([359, 1]) == 0
  expect for_an_hour_each([340, 10]) == 355
}

test "no wind prevails if there was none, or if it canceled out" {
  expect for_an_hour_each([]) is none
  expect for_an_hour_each([90, 270]) is none
  expect for_an_hour_each([0, 120, 241]) is none
}

test "a wind counts for as long as it blew" {
  (brief, lasting) = (Breeze { direction: 90, minutes: 5 }, Breeze { direction: 270, minutes: 60 })
  expect prevailing([brief, brief, lasting]) == 270
}

test "a steady wind prevails exactly" (direction: Degrees) {
  expect for_an_hour_each([direction, direction]) is some(found) and turn(found, direction) == 0
}

fn turned(direction: Degrees, by: Degrees) -> Degrees {
  if direction + by > 360 { direction + by - 360 } else { direction + by }
}

test "two winds prevail from halfway between them, wherever north falls" {
  for from in 0..=360 {
    for half in [1, 45, 84] {
      (first, middle) = (Amount(from), turned(Amount(from), Amount(half)))
      expect for_an_hour_each([first, turned(middle, Amount(half))]) is some(found)
        and turn(found, middle) == 0
    }
  }
}

// A wind blows for `minutes`, and the opposite one for the rest of the day.
fn with_its_opposite(direction: Degrees, minutes: Int) -> Degrees? {
  prevailing([
    Breeze { direction, minutes },
    Breeze { direction: turned(direction, 180), minutes: 1440 - minutes },
  ])
}

test "winds that cancel out to exactly a tenth have no direction, from any point of the compass" {
  direction = Amount(each(0..360))
  expect with_its_opposite(direction, 792) is none
  expect with_its_opposite(direction, 793) == direction
}
