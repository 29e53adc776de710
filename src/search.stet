// Searches a station's days for stretches like a given period, and writes the report.
part search_proofs

import json { Json }
import time { Date, DayNumber }
import ./aftermath { Aftermath, Answers, Tally, Thresholds }
import ./history { History, are_days_from, recorded }
import ./likeness { Comparison, Tolerances, Verdict }
import ./outlook { Outlook, is_tally_after, outlook_after }
import ./ranking { Percent, Score }
import ./stretches { Scored, Stretch }
import ./weather { DayWeather }

pub data Question {
  period: Stretch,
  tolerances: Tolerances,
  agreement: Percent,  // The share of a stretch's comparisons that have to agree.
  season_days: Size,   // How far a stretch may start from the period's anniversary.
  after_days: Size,
  limit: Size,
}

pub data ComparedDay { date: Date, comparisons: List<Comparison> }

pub data Match {
  first: Date,
  last: Date,
  agrees: Int,
  differs: Int,
  missing: Int,
  days: List<ComparedDay>,
  after: Aftermath,
}

pub data Report {
  period: List<DayWeather>,
  tolerances: Tolerances,
  thresholds: Thresholds,
  stretches_searched: Int,
  stretches_with_gaps: Int,  // This tells a patchy record from weather that's never been seen.
  followed_by: Tally,
  outlook: List<Outlook>,
  matches: List<Match>,
}

pub Report is Json

// The thresholds are kept out of the question, so that nothing which picks a stretch can see them.
pub fn run(days: [DayWeather], question: Question, thresholds: Thresholds) -> Report {
  spec season = score_season(History(days), question)
  claim no_day_is_shared(result.matches, question.period)
  claim is_true_to_the_record(result, days, question, thresholds)
  claim are_the_closest(result.matches, season, question)
  claim counts_what_followed(result, season, days, question.after_days, thresholds)

  // Which stretches are shown, and in what order, doesn't depend on the thresholds.
  claim result.matches.map(found => found.first.day_number())
    == choose(season, question).map(one => one.stretch.first)

  history = History(days)
  searched = score_season(history, question)
  shown = choose(searched, question)
  matches = shown.map(one => describe(history, one, question, thresholds))
  proof describing_keeps_the_ranking(matches, shown, searched, question)

  Report {
    period: history.days_of(question.period),
    tolerances: question.tolerances,
    thresholds,
    stretches_searched: searched.size,
    stretches_with_gaps: searched.count(candidate => candidate.score.missing > 0),
    followed_by: aftermath.tally(matches.map(found => Answers {
      frost: found.after.frost,
      rain: found.after.rain,
    })),
    outlook: outlook_after(
      history,
      matches.map(found => found.last.day_number()),
      searched.map(one => one.stretch.last),
      question.after_days,
      thresholds,
    ),
    matches,
  }
}

fn score_season(history: History, question: Question) -> List<Scored> {
  claim every one in result {
    one.stretch.last - one.stretch.first == question.period.last - question.period.first
  }

  // These are the season's stretches that end on or after the first day on record.
  claim every one in result {
    stretches.is_in_season(one.stretch.first, question.period, question.season_days)
  }

  claim every first: DayNumber {
    if stretches.is_in_season(first, question.period, question.season_days)
        and (any day in history.days {
          day.date.day_number() <= first + question.period.last - question.period.first
        }) {
      any one in result { one.stretch.first == first }
    }
  }

  claim if question.season_days <= stretches.half_a_year {
    every j in 0..result.size {
      every i in 0..j { result[i].stretch != result[j].stretch }
    }
  }

  claim every one in result {
    is_score_of(one.score, compare(history, one.stretch, question), question.tolerances)
  }

  first_on_record = history.first_day() else return []
  earliest = first_on_record - question.period.days() + 1
  stretches.in_same_season(question.period, question.season_days, earliest).map(stretch => Scored {
    stretch,
    score: score_of(compare(history, stretch, question), question.tolerances),
  })
}

// Sets each day of the stretch beside the day that has the same place in the period.
fn compare(history: History, stretch: Stretch, question: Question) -> List<ComparedDay> {
  claim are_compared_from(result, history.days, stretch.first, question)

  (now, then) = (history.days_of(question.period), history.days_of(stretch))
  List.filled_by(now.size, i => ComparedDay {
    date: then[i].date,
    comparisons: likeness.compare_days(now[i].weather, then[i].weather, question.tolerances),
  })
}

fn score_of(days: [ComparedDay], tolerances: Tolerances) -> Score {
  claim is_score_of(result, days, tolerances)

  ranking.score(days.flat_map(day => day.comparisons), tolerances)
}

fn choose(searched: [Scored], question: Question) -> List<Scored> {
  claim every one in result { searched.has(one) and could_match(one, question) }

  alike = searched.filter(candidate => candidate.score.reaches(question.agreement))
  stretches.closest(alike, question.period, question.limit)
}

fn describe(history: History, found: Scored, question: Question, thresholds: Thresholds) -> Match {
  claim result.first.day_number() == found.stretch.first
  claim result.last.day_number() == found.stretch.last

  following = stretches.starting(found.stretch.last + 1, question.after_days)
  Match {
    first: Date.from_day_number(found.stretch.first),
    last: Date.from_day_number(found.stretch.last),
    agrees: found.score.agrees,
    differs: found.score.differs,
    missing: found.score.missing,
    days: compare(history, found.stretch, question),
    after: aftermath.of(history.days_of(following), thresholds),
  }
}
