// Checks the search against a slow model, which is written from the rules and calls none of the
// program's functions.
import big { Integer }
import random { Rng }
import ./units { Amount, Degrees }
import ./weather { Answer, Seen, Weather, Wind }

// With so few values, ties are common. One in eight is missing.
fn sometimes(edit rng: Rng, choices: [Int]) -> Amount? {
  if rng.below(8) == 0 { none } else { Amount(choices[rng.below(choices.size)]) }
}

fn random_weather(edit rng: Rng) -> Weather {
  answers: List<Answer> = [:yes, :no, :no, :no, :unknown]
  winds: List<Wind> = [
    :unknown,
    :calm,
    :calm,
    :variable,
    :prevailing,
    :prevailing,
    :prevailing,
    :prevailing,
  ]
  directions: List<Degrees> = [359, 0, 1, 180]
  wind = winds[rng.below(8)]
  var day = Weather {
    temperature_c: sometimes(edit rng, [-1, 0, 2]),
    pressure_trend_hpa: sometimes(edit rng, [-3, 0, 1]),
    wind,
    wind_deg: if wind is :prevailing { directions[rng.below(4)] } else { none },
    rain_mm: sometimes(edit rng, [0, 0, 3]),
    frost: answers[rng.below(5)],
    rain: answers[rng.below(5)],
  }

  // The others stand for days that an upgrade left as they were.
  if rng.below(20) > 0 { day.seen = random_seen(edit rng, day) }
  day
}

// Every day here has 1,440 minutes.
fn random_seen(edit rng: Rng, day: Weather) -> Seen {
  var seen = Seen {
    temperature_minutes: if day.temperature_c is none { [0, 1439][rng.below(2)] } else { 1440 },
    rain_minutes: if day.rain_mm is none { [0, 1439][rng.below(2)] } else { 1440 },
  }

  if seen.temperature_minutes > 0 { seen.low_c = Amount(rng.below(8) - 2) }
  if seen.rain_minutes > 0 { seen.rain_mm = day.rain_mm else Amount(rng.below(4)) }
  seen
}

fn random_thresholds(edit rng: Rng) -> Thresholds {
  Thresholds { frost_c: Amount(rng.below(5) - 3), rain_mm: Amount(rng.below(7)) }
}

// Three years up to the period's end, with some days not on record.
fn random_history(edit rng: Rng, period: Stretch) -> List<DayWeather> {
  var days = List<DayWeather>()
  for day in period.first - 1100 + rng.below(10)..=period.last {
    if rng.below(12) == 0 { continue }
    days.push(DayWeather { date: Date.from_day_number(day), weather: random_weather(edit rng) })
  }

  rng.shuffle(edit days)
  days
}

// The period starts near New Year of 2025, or near February 29 of 2024.
fn random_question(edit rng: Rng) -> Question {
  first = [20_089, 19_782][rng.below(2)] - 3 + rng.below(6)
  Question {
    period: Stretch { first, last: first + rng.below(4) },
    tolerances: Tolerances {
      temperature_c: Amount(1 + rng.below(3)),
      pressure_trend_hpa: sometimes(edit rng, [1, 4]),
      wind_deg: sometimes(edit rng, [0, 1, 2, 179, 180]),
      rain_mm: sometimes(edit rng, [0, 3]),
    },
    agreement: [100, 75, 50, 1][rng.below(4)],
    season_days: rng.below(12),
    after_days: 1 + rng.below(3),
    limit: 1 + rng.below(12),
  }
}

fn weather_on(days: [DayWeather], number: Int) -> Weather {
  date = Date.from_day_number(number)
  days.first_where(day => day.date == date)?.weather else Weather {}
}

fn is_in_season(number: Int, question: Question) -> Bool {
  began = Date.from_day_number(question.period.first)
  [1, 2, 3, 4].any(years => {
    anniversary = Date.of(began.year - years, began.month, began.day)
      else Date.of(began.year - years, 2, 28)
      else panic("that's a date")
    (anniversary.day_number() - number).abs() <= question.season_days
  })
}

data Fraction { over: Integer, under: Integer }

fn Fraction.new(over: Int, under: Int) -> Fraction {
  Fraction { over: Integer.from_int(over), under: Integer.from_int(under) }
}

fn Fraction.plus(self, other: Fraction) -> Fraction {
  Fraction {
    over: @over.mul(other.under).add(other.over.mul(@under)),
    under: @under.mul(other.under),
  }
}

fn Fraction.compare(self, other: Fraction) -> Int {
  @over.mul(other.under).compare(other.over.mul(@under))
}

data Expected {
  first: Int,
  agrees: Int = 0,
  missing: Int = 0,
  distance: Fraction,
  differences: List<Int?> = [],
  following: List<Weather>,
}

fn Expected.add(
  edit self,
  now: Amount?,
  then: Amount?,
  tolerance: Amount?,
  is_angle: Bool = false,
) {
  allowed = tolerance else return
  if now is some(a) and then is some(b) {
    straight = (a.units - b.units).abs()
    apart = if is_angle { min(straight, 360_000 - straight) } else { straight }
    @differences.push(apart)
    @judge(apart, allowed)
  } else {
    @differences.push(none)
    @missing += 1
  }
}

fn Expected.add_wind(edit self, now: Weather, then: Weather, tolerance: Amount?) {
  allowed = tolerance else return
  match (now.wind, then.wind) {
    (:unknown, _) | (_, :unknown) => return @add(none, none, tolerance)
    (:prevailing, :prevailing) =>
      return @add(now.wind_deg, then.wind_deg, tolerance, is_angle: true)
    (:calm, :calm) | (:variable, :variable) => @judge(0, allowed)
    else => @judge(180_000, allowed)
  }

  @differences.push(none)
}

fn Expected.judge(edit self, apart: Int, allowed: Amount) {
  @distance = @distance.plus(Fraction(apart, max(allowed.units, 1)))
  if apart <= allowed.units { @agrees += 1 }
}

fn expected_at(days: [DayWeather], first: Int, question: Question) -> Expected {
  last = first + question.period.last - question.period.first
  following = List.filled_by(question.after_days, n => weather_on(days, last + 1 + n))
  var one = Expected { first, distance: Fraction(0, 1), following }
  allowed = question.tolerances
  for offset in 0..=question.period.last - question.period.first {
    now = weather_on(days, question.period.first + offset)
    then = weather_on(days, first + offset)
    one.add(now.temperature_c, then.temperature_c, allowed.temperature_c)
    one.add(now.pressure_trend_hpa, then.pressure_trend_hpa, allowed.pressure_trend_hpa)
    one.add_wind(now, then, allowed.wind_deg)
    one.add(now.rain_mm, then.rain_mm, allowed.rain_mm)
  }

  one
}

fn Expected.ranks_before(self, other: Expected) -> Bool {
  if @agrees != other.agrees { return @agrees > other.agrees }
  if @missing != other.missing { return @missing < other.missing }
  further = @distance.compare(other.distance)
  if further == 0 { @first > other.first } else { further < 0 }
}

fn expected_matches(season: [Expected], question: Question) -> List<Expected> {
  var left = season.filter(one => one.agrees * 100 >= one.differences.size * question.agreement)
  var chosen = List<Expected>()
  while chosen.size < question.limit {
    var best = copy left.first() else break
    for one in left {
      if one.ranks_before(best) { best = one }
    }

    left.retain(
      one => (one.first - best.first).abs() > question.period.last - question.period.first
    )
    chosen.push(best)
  }

  chosen
}

// The amounts are in thousandths.
data Followed {
  frost: Answer = :unknown,
  rain: Answer = :unknown,
  low: Int? = none,
  total: Int? = none,
}

fn expected_after(following: [Weather], thresholds: Thresholds) -> Followed {
  lows = following.filter_map(day => day.seen.low_c?.units)
  total = following.filter_map(day => day.seen.rain_mm?.units).sum()

  var one = Followed {}
  if following.all(day => day.seen.temperature_minutes == 1440) {
    one = Followed { ..one, frost: :no, low: lows.min() }
  }

  if following.all(day => day.seen.rain_minutes == 1440) {
    one = Followed { ..one, rain: :no, total }
  }

  if lows.any(low => low <= thresholds.frost_c.units) { one.frost = :yes }
  if total > thresholds.rain_mm.units { one.rain = :yes }
  one
}

fn counted(answers: [Answer]) -> aftermath.Counts {
  var counts = aftermath.Counts { yes: 0, no: 0, unknown: 0 }
  for answer in answers {
    match answer {
      :yes => counts.yes += 1
      :no => counts.no += 1
      :unknown => counts.unknown += 1
    }
  }

  counts
}

fn expected_tally(all: [Expected], within_days: Size, thresholds: Thresholds) -> Tally {
  followed = all.map(one => expected_after(one.following[..within_days], thresholds))
  Tally {
    frost: counted(followed.map(one => one.frost)),
    rain: counted(followed.map(one => one.rain)),
  }
}

test "a search agrees with the model" {
  var rng = random.new(u64(each(0..300)))
  question = random_question(edit rng)
  days = random_history(edit rng, question.period)
  thresholds = random_thresholds(edit rng)

  var season = List<Expected>()
  earliest = days.map(day => day.date.day_number()).min() else panic("there are days")
  for first in earliest - (question.period.last - question.period.first)..question.period.first {
    if is_in_season(first, question) { season.push(expected_at(days, first, question)) }
  }

  (report, expected) = (run(days, question, thresholds), expected_matches(season, question))
  expect report.stretches_searched == season.size
  expect report.stretches_with_gaps == season.count(one => one.missing > 0)
  expect report.matches.map(found => Int(found.first.day_number()))
    == expected.map(one => one.first)
  expect report.followed_by.frost.yes == report.matches.count(found => found.after.frost is :yes)
  expect report.followed_by.rain.no == report.matches.count(found => found.after.rain is :no)
  expect report.outlook == List.filled_by(question.after_days, i => Outlook {
    within_days: i + 1,
    matches: expected_tally(expected, i + 1, thresholds),
    season: expected_tally(season, i + 1, thresholds),
  })

  for i, found in report.matches {
    comparisons = found.days.flat_map(day => day.comparisons)
    expect comparisons.map(one => one.difference.map(by => by.units.abs()))
      == expected[i].differences
    expect found.agrees == expected[i].agrees and found.missing == expected[i].missing

    last = expected[i].first + question.period.last - question.period.first
    expect found.last.day_number() == last
    expect expected_after(expected[i].following, thresholds) == Followed {
      frost: found.after.frost,
      rain: found.after.rain,
      low: found.after.low_c?.units,
      total: found.after.rain_mm?.units,
    }
  }
}

// In thousandths. Many of these are a hair apart, or divide no power of ten.
const awkward_tolerances = [0, 1, 3, 7, 3000, 3999, 4000, 6000, 9_999_998, 9_999_999, 10_000_000]

fn coarse_weather(edit rng: Rng, step: Int) -> Weather {
  Weather {
    temperature_c: Amount.units(rng.below(4) * step),
    pressure_trend_hpa: Amount.units(rng.below(4) * step),
    wind: :prevailing,
    wind_deg: Amount.units(rng.below(4) * step),
    rain_mm: Amount.units(rng.below(4) * step),
  }
}

fn october_first(year: Int) -> DayNumber {
  (Date.of(year, 10, 1) else panic("that's a date")).day_number()
}

test "stretches that are tied, or very nearly, are ranked as exact fractions would be" {
  var rng = random.new(u64(each(0..200)))
  allowed =
    List.filled_by(4, _ => Amount.units(awkward_tolerances[rng.below(awkward_tolerances.size)]))
  question = Question {
    period: Stretch { first: october_first(2026), last: october_first(2026) + rng.below(3) },
    tolerances: Tolerances {
      temperature_c: allowed[0],
      pressure_trend_hpa: allowed[1],
      wind_deg: if rng.below(3) == 0 { none } else { allowed[2] },
      rain_mm: allowed[3],
    },
    agreement: 1,
    season_days: 0,
    after_days: 1,
    limit: 100,
  }

  step = [1, 1000][rng.below(2)]
  var days = List<DayWeather>()
  for year in 1986..=2026 {
    for day in october_first(year)..october_first(year) + 3 {
      days.push(DayWeather {
        date: Date.from_day_number(day),
        weather: coarse_weather(edit rng, step),
      })
    }
  }

  season = List.filled_by(40, i => expected_at(days, october_first(1986 + i), question))
  report = run(days, question, random_thresholds(edit rng))
  expect report.matches.map(found => Int(found.first.day_number()))
    == expected_matches(season, question).map(one => one.first)
}

test "an outlook's entry is what a search with that many days after would say" {
  var rng = random.new(u64(each(0..20)))
  question = Question { ..random_question(edit rng), after_days: 31 }
  (days, thresholds) = (random_history(edit rng, question.period), random_thresholds(edit rng))

  outlook = run(days, question, thresholds).outlook
  for after_days in 1..=31 {
    shorter = run(days, Question { ..question, after_days }, thresholds)
    expect shorter.followed_by == outlook[after_days - 1].matches
    expect shorter.outlook == outlook[..after_days]
  }
}

test "a day on which nothing was measured changes no match, wherever it's added" {
  var rng = random.new(u64(each(0..100)))
  question = random_question(edit rng)

  // The record starts in or near last year's season.
  began = question.period.first - 370 + rng.below(20)
  days = random_history(edit rng, question.period).filter(day => day.date.day_number() >= began)
  thresholds = random_thresholds(edit rng)

  for number in [began - 2000, began - 2, began - 1, began + rng.below(10), began + 2000] {
    date = Date.from_day_number(number)
    if days.any(day => day.date == date) { continue }
    padded = days + [DayWeather { date, weather: Weather {} }]
    expect run(padded, question, thresholds).matches == run(days, question, thresholds).matches
  }
}

test "a station with no readings has no matches" {
  var rng = random.new(1)
  report = run([], random_question(edit rng), random_thresholds(edit rng))
  expect report.stretches_searched == 0 and report.matches.is_empty()
}
