// Runs of days: which ones are in the same season, and which may be shown together.
import time { Date, DayNumber }
import ./ranking { Rank, Score }

// Both ends are included.
pub data Stretch { first: DayNumber, last: DayNumber } where first <= last

pub fn starting(first: DayNumber, days: Int) -> Stretch {
  Stretch { first, last: first + days - 1 }
}

pub fn Stretch.days(self) -> Int { @last - @first + 1 }

pub spec fn share_no_day(a: Stretch, b: Stretch) -> Bool {
  every day: Int { not (a.first <= day <= a.last and b.first <= day <= b.last) }
}

fn Stretch.overlaps(self, other: Stretch) -> Bool {
  claim result == not share_no_day(self, other)

  @first <= other.last and other.first <= @last
}

// February 29 has its anniversary on the 28th in other years.
spec fn is_anniversary(date: Date, began: Date) -> Bool {
  date.year < began.year
    and date.month == began.month
    and date.day == min(began.day, time.month_length(date.year, date.month))
}

pub spec fn is_in_season(first: Int, period: Stretch, reach: Int) -> Bool {
  any date: Date {
    is_anniversary(date, Date.from_day_number(period.first))
      and -reach <= first - date.day_number() <= reach
  }
}

// In days. With a longer reach, one year's season could run into the next year's.
pub const half_a_year = 365 / 2

// Lists the stretches as long as `period` that start within `reach` days of its anniversary in an
// earlier year, and not before `earliest`. The latest comes first.
pub fn in_same_season(period: Stretch, reach: Size, earliest: Int) -> List<Stretch> {
  claim every one in result { one.last - one.first == period.last - period.first }
  claim every one in result {
    one.first >= earliest and is_in_season(one.first, period, reach)
  }

  claim every first: DayNumber {
    if first >= earliest and is_in_season(first, period, reach) {
      any one in result { one.first == first }
    }
  }

  // None is listed twice.
  claim if reach <= half_a_year { are_latest_first(result) }

  began = Date.from_day_number(period.first)
  var found = List<Stretch>(), years = 1
  while began.plus_months(-12 * years) is some(anniversary)
      and anniversary.day_number() + reach >= earliest {
    invariant every date: Date {
      if is_anniversary(date, began) and date.year > began.year - years {
        starts_on_each(found, max(date.day_number() - reach, earliest), date.day_number() + reach)
      }
    }

    invariant if began.plus_months(-12 * years) is some(next) {
      every one in found { one.first >= next.day_number() + 365 - reach }
    }

    middle = anniversary.day_number()
    for first in reverse max(middle - reach, earliest)..middle + reach + 1 {
      invariant starts_on_each(found, first, middle + reach)
      invariant if reach <= half_a_year {
        are_latest_first(found) and every one in found { one.first >= first }
      }

      found.push(starting(first, period.days()))
    }

    years += 1
    prove if began.plus_months(-12 * years) is some(next) { next.day_number() + 365 <= middle }
  }

  found
}

spec fn are_latest_first(all: [Stretch]) -> Bool {
  every j in 0..all.size {
    every i in 0..j { all[i].first > all[j].first }
  }
}

spec fn starts_on_each(all: [Stretch], from: Int, to: Int) -> Bool {
  every first in from..=to {
    any one in all { one.first == first }
  }
}

pub data Scored { stretch: Stretch, score: Score }

// Lower comes first, so a tie in rank goes to the more recent.
data Place is Ordered { rank: Rank, age: Int }

fn Scored.place(self) -> Place { Place { rank: @score.rank(), age: -@stretch.first } }

pub spec fn are_apart(shown: [Scored], period: Stretch) -> Bool {
  every i in 0..shown.size {
    share_no_day(shown[i].stretch, period)
      and every j in 0..i { share_no_day(shown[j].stretch, shown[i].stretch) }
  }
}

spec fn ranks_as_high(a: Scored, b: Scored) -> Bool { a.place() <= b.place() }

// A candidate is shown, or gives way to the period, to one that it overlaps and that ranks as high,
// or to a full list of ones that rank as high.
pub spec fn is_accounted_for(
  candidate: Scored,
  shown: [Scored],
  period: Stretch,
  limit: Int,
) -> Bool {
  candidate.stretch.overlaps(period)
    or (any one in shown {
      one.stretch.overlaps(candidate.stretch) and ranks_as_high(one, candidate)
    })
    or (shown.size == limit and every one in shown { ranks_as_high(one, candidate) })
}

// Returns the closest candidate, then the closest that's clear of it, and so on.
pub fn closest(candidates: [Scored], period: Stretch, limit: Size) -> List<Scored> {
  claim are_apart(result, period)
  claim result.size <= limit and every one in result { candidates.has(one) }
  claim every i in 1..result.size { ranks_as_high(result[i - 1], result[i]) }
  claim every candidate in candidates { is_accounted_for(candidate, result, period, limit) }

  ranked = candidates.sorted_by(candidate => candidate.place())
  var shown = List<Scored>()
  for at, candidate in ranked {
    invariant every one in shown {
      every i in at..ranked.size { ranks_as_high(one, ranked[i]) }
    }

    invariant every i in 0..at { is_accounted_for(ranked[i], shown, period, limit) }

    if shown.size == limit { break }
    if candidate.stretch.overlaps(period) { continue }
    if not shown.any(one => one.stretch.overlaps(candidate.stretch)) { shown.push(candidate) }
  }

  shown
}
