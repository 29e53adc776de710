// Searches a station's days for stretches like a given period, and writes the report.
import json { Json }
import time { Date, DayNumber }
import ./aftermath { Aftermath }
import ./likeness { Comparison, Percent, Tolerances }
import ./stretches { Scored, Stretch }
import ./weather { DayWeather, Weather }

pub data Question {
  period: Stretch,
  tolerances: Tolerances,
  agreement: Percent,  // The share of a stretch's comparisons that have to agree.
  season_days: Size,   // How far a stretch may start from the period's anniversary.
  after_days: Size,
  limit: Size,
}

pub data ComparedDay { date: Date, comparisons: List<Comparison> }

pub data Match {
  first: Date,
  last: Date,
  agrees: Int,
  differs: Int,
  missing: Int,
  days: List<ComparedDay>,
  after: Aftermath,
}

pub data Report {
  period: List<DayWeather>,
  tolerances: Tolerances,
  stretches_searched: Int,
  stretches_with_gaps: Int,  // This tells a patchy record from weather that's never been seen.
  followed_by: aftermath.Tally,
  matches: List<Match>,
}

pub Report is Json

spec fn has_day(found: Match, day: Int) -> Bool {
  found.first.day_number() <= day <= found.last.day_number()
}

pub fn run(days: [DayWeather], question: Question) -> Report {
  // No day is in two matches, or in a match and the period.
  claim every i in 0..result.matches.size {
    every j in 0..i {
      every day: Int {
        not (has_day(result.matches[i], day) and has_day(result.matches[j], day))
      }
    }
  }

  claim every found in result.matches {
    every day in question.period.first..=question.period.last { not has_day(found, day) }
  }

  // Unless less is asked for, every comparison of a match is known and within its tolerance.
  claim if question.agreement == 100 {
    every found in result.matches { found.differs == 0 and found.missing == 0 }
  }

  history = History { by_day: Map.of(days, day => (day.date.day_number(), day.weather)) }
  searched = history.score_season(question)
  alike = searched.filter(candidate => candidate.score.reaches(question.agreement))
  shown = stretches.closest(alike, question.period, question.limit)
  matches = shown.map(one => history.describe(one, question))
  Report {
    period: history.days_of(question.period),
    tolerances: question.tolerances,
    stretches_searched: searched.size,
    stretches_with_gaps: searched.count(candidate => candidate.score.missing > 0),
    followed_by: aftermath.tally(matches.map(found => found.after)),
    matches,
  }
}

type History { by_day: Map<DayNumber, Weather> }

// Everything about a day that isn't on record is missing or unknown.
fn History.days_of(self, stretch: Stretch) -> List<DayWeather> {
  List.filled_by(stretch.days(), offset => DayWeather {
    date: Date.from_day_number(stretch.first + offset),
    weather: @by_day.get(stretch.first + offset) else Weather {},
  })
}

// Sets each day of the stretch beside the day that has the same place in the period.
fn History.compare(self, stretch: Stretch, question: Question) -> List<ComparedDay> {
  (now, then) = (@days_of(question.period), @days_of(stretch))
  List.filled_by(now.size, i => ComparedDay {
    date: then[i].date,
    comparisons: likeness.compare_days(now[i].weather, then[i].weather, question.tolerances),
  })
}

fn History.score_season(self, question: Question) -> List<Scored> {
  earliest = @by_day.keys().min() else return []
  stretches.in_same_season(question.period, question.season_days, earliest).map(stretch => {
    comparisons = @compare(stretch, question).flat_map(day => day.comparisons)
    Scored { stretch, score: likeness.score(comparisons) }
  })
}

fn History.describe(self, found: Scored, question: Question) -> Match {
  following = stretches.starting(found.stretch.last + 1, question.after_days)
  Match {
    first: Date.from_day_number(found.stretch.first),
    last: Date.from_day_number(found.stretch.last),
    agrees: found.score.agrees,
    differs: found.score.differs,
    missing: found.score.missing,
    days: @compare(found.stretch, question),
    after: aftermath.of(@days_of(following)),
  }
}
