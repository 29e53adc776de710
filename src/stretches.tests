fn day(text: Str) -> DayNumber { (Date.parse(text) else panic("that's a date")).day_number() }

fn season_of(first: Str, reach: Size, earliest: Str) -> List<Text> {
  found = in_same_season(starting(day(first), 3), reach, day(earliest))
  expect found.all(stretch => stretch.days() == 3)
  found.map(stretch => "{Date.from_day_number(stretch.first)}")
}

test "a season reaches across New Year, and back to the earliest start" {
  expect season_of("2027-01-01", 1, earliest: "2025-01-02")
    == ["2026-01-02", "2026-01-01", "2025-12-31", "2025-01-02"]
}

test "February 29 has its anniversary on the 28th in other years" {
  expect season_of("2024-02-29", 0, earliest: "2020-01-01")
    == ["2023-02-28", "2022-02-28", "2021-02-28", "2020-02-29"]
}

test "a station in its first year has no earlier season" {
  expect season_of("2027-01-01", 90, earliest: "2026-06-01").is_empty()
}

// Each candidate is three days long, and is given as its first day and its distance.
fn firsts(candidates: [(Int, Int)], limit: Size = 10) -> List<Int> {
  scored = candidates.map(((first, distance)) => Scored {
    stretch: starting(first, 3),
    score: Score { agrees: 3, differs: 0, missing: 0, distance_numerator: distance },
  })

  closest(scored, starting(100, 3), limit).map(one => Int(one.stretch.first))
}

test "stretches may touch, but one shared day is too many" {
  expect firsts([(10, 1), (12, 2), (13, 3), (8, 4), (7, 5)]) == [10, 13, 7]
  expect firsts([(100, 0), (98, 1), (102, 2), (97, 3), (103, 4)]) == [97, 103]
}

test "the closest come first, and one that gives way doesn't use up the limit" {
  expect firsts([(30, 9), (20, 5), (11, 2), (10, 1)], limit: 2) == [10, 20]
  expect firsts([(21, 1), (20, 1), (10, 1)]) == [21, 10]
  expect firsts([(10, 1), (20, 1), (21, 1)]) == [21, 10]
  expect firsts([]).is_empty()
}
