// Searches a station's days for stretches like a given period, and writes the report.
import json { Json }
import time { Date, DayNumber }
import ./aftermath { Aftermath, Answers, Tally, Thresholds }
import ./history { History, are_days_from, recorded, recorded_after }
import ./likeness { Comparison, Tolerances, Verdict }
import ./outlook { Outlook, is_tally_after, outlook_after }
import ./ranking { Percent, Score }
import ./stretches { Scored, Stretch }
import ./weather { DayWeather }

pub data Question {
  period: Stretch,
  tolerances: Tolerances,
  agreement: Percent,  // The share of a stretch's comparisons that have to agree.
  season_days: Size,   // How far a stretch may start from the period's anniversary.
  after_days: Size,
  limit: Size,
}

pub data ComparedDay { date: Date, comparisons: List<Comparison> }

pub data Match {
  first: Date,
  last: Date,
  agrees: Int,
  differs: Int,
  missing: Int,
  days: List<ComparedDay>,
  after: Aftermath,
}

pub data Report {
  period: List<DayWeather>,
  tolerances: Tolerances,
  thresholds: Thresholds,
  stretches_searched: Int,
  stretches_with_gaps: Int,  // This tells a patchy record from weather that's never been seen.
  followed_by: Tally,
  outlook: List<Outlook>,
  matches: List<Match>,
}

pub Report is Json

// ## What a report has to say

spec fn has_day(found: Match, day: Int) -> Bool {
  found.first.day_number() <= day <= found.last.day_number()
}

spec fn overlaps(found: Match, stretch: Stretch) -> Bool {
  found.first.day_number() <= stretch.last and stretch.first <= found.last.day_number()
}

// Whether each day from `first` on is compared with the one that has its place in the period.
spec fn are_compared_from(
  shown: [ComparedDay],
  days: [DayWeather],
  first: Int,
  question: Question,
) -> Bool {
  shown.size == question.period.last - question.period.first + 1 and every i, day in shown {
    day.date.day_number() == first + i
      and likeness.are_comparisons_of(
        day.comparisons,
        recorded(days, question.period.first + i),
        recorded(days, first + i),
        question.tolerances,
      )
  }
}

spec fn verdicts_in(days: [ComparedDay], verdict: Verdict) -> Int {
  opaque
  ranking.count_verdicts(days.flat_map(day => day.comparisons), verdict)
}

spec fn distance_numerator_of(days: [ComparedDay], allowed: Tolerances) -> Int {
  opaque
  ranking.total_numerator(
    days.flat_map(day => day.comparisons),
    ranking.common_denominator(allowed),
  )
}

spec fn is_score_of(score: Score, days: [ComparedDay], allowed: Tolerances) -> Bool {
  score.agrees == verdicts_in(days, :agrees)
    and score.differs == verdicts_in(days, :differs)
    and score.missing == verdicts_in(days, :missing)
    and score.distance_numerator == distance_numerator_of(days, allowed)
}

// All that decides a stretch's place in the list.
spec data Standing { not_agreeing: Int, missing: Int, distance_numerator: Int, first: Int }

spec fn standing_of_match(found: Match, allowed: Tolerances) -> Standing {
  Standing {
    not_agreeing: found.differs + found.missing,
    missing: found.missing,
    distance_numerator: distance_numerator_of(found.days, allowed),
    first: found.first.day_number(),
  }
}

spec fn standing_of(candidate: Scored) -> Standing {
  Standing {
    not_agreeing: candidate.score.differs + candidate.score.missing,
    missing: candidate.score.missing,
    distance_numerator: candidate.score.distance_numerator,
    first: candidate.stretch.first,
  }
}

// The closer ranks higher, and then the more recent.
spec fn ranks_as_high(a: Standing, b: Standing) -> Bool {
  if a.not_agreeing != b.not_agreeing { return a.not_agreeing < b.not_agreeing }
  if a.missing != b.missing { return a.missing < b.missing }
  if a.distance_numerator != b.distance_numerator {
    return a.distance_numerator < b.distance_numerator
  }

  a.first >= b.first
}

spec fn gives_way_to(candidate: Scored, found: Match, allowed: Tolerances) -> Bool {
  ranks_as_high(standing_of_match(found, allowed), standing_of(candidate))
}

// A stretch that's clear of the period is a match, or gives way to one that it overlaps and that
// ranks as high, or to a full list of ones that rank as high.
spec fn is_shown_or_outranked(candidate: Scored, matches: [Match], question: Question) -> Bool {
  not stretches.share_no_day(candidate.stretch, question.period)
    or (any found in matches {
      overlaps(found, candidate.stretch) and gives_way_to(candidate, found, question.tolerances)
    })
    or (matches.size == question.limit
      and every found in matches { gives_way_to(candidate, found, question.tolerances) })
}

// ## The search

// The thresholds are kept out of the question, so that nothing which picks a stretch can see them.
pub fn run(days: [DayWeather], question: Question, thresholds: Thresholds) -> Report {
  // No day is in two matches, or in a match and the period.
  claim every i in 0..result.matches.size {
    every j in 0..i {
      every day: Int {
        not (has_day(result.matches[i], day) and has_day(result.matches[j], day))
      }
    }
  }

  claim every found in result.matches {
    every day in question.period.first..=question.period.last { not has_day(found, day) }
  }

  // Unless less is asked for, every comparison of a match is known and within its tolerance.
  claim if question.agreement == 100 {
    every found in result.matches { found.differs == 0 and found.missing == 0 }
  }

  claim result.tolerances == question.tolerances and result.thresholds == thresholds

  // The period, each match's comparisons and the days after it are those of the record.
  claim are_days_from(
    result.period,
    days,
    question.period.first,
    question.period.last - question.period.first + 1,
  )
  claim every found in result.matches {
    are_compared_from(found.days, days, found.first.day_number(), question)
      and found.last.day_number() == found.first.day_number() + found.days.size - 1
  }

  claim every found in result.matches {
    are_days_from(found.after.days, days, found.last.day_number() + 1, question.after_days)
      and aftermath.is_true_to_its_days(found.after, thresholds)
  }

  // A match's counts are those of the comparisons that it shows, and enough of those agree.
  claim every found in result.matches {
    found.agrees == verdicts_in(found.days, :agrees)
      and found.differs == verdicts_in(found.days, :differs)
      and found.missing == verdicts_in(found.days, :missing)
  }

  claim every found in result.matches {
    found.agrees * 100 >= (found.agrees + found.differs + found.missing) * question.agreement
  }

  // The counts of frost and rain are about the matches that are shown.
  claim aftermath.are_counts_of(
    result.followed_by.frost,
    result.matches.map(found => found.after.frost),
  )
  claim aftermath.are_counts_of(
    result.followed_by.rain,
    result.matches.map(found => found.after.rain),
  )

  // The outlook counts each match, and each stretch that was searched, by one rule.
  claim result.stretches_searched == score_season(History(days), question).size
  claim result.outlook.size == question.after_days
    and every i, entry in result.outlook { entry.within_days == i + 1 }

  claim every entry in result.outlook {
    lasts = result.matches.map(found => found.last.day_number())
    is_tally_after(entry.matches, days, lasts, entry.within_days, thresholds)
  }

  claim every entry in result.outlook {
    lasts = score_season(History(days), question).map(one => one.stretch.last)
    is_tally_after(entry.season, days, lasts, entry.within_days, thresholds)
  }

  // The matches are from the same season of earlier years, with the closest first.
  claim result.matches.size <= question.limit and every found in result.matches {
    stretches.is_in_season(found.first.day_number(), question.period, question.season_days)
  }

  claim every i in 1..result.matches.size {
    ranks_as_high(
      standing_of_match(result.matches[i - 1], question.tolerances),
      standing_of_match(result.matches[i], question.tolerances),
    )
  }

  // A stretch that's alike enough isn't passed over for one that's less alike.
  claim every candidate in score_season(History(days), question) {
    if candidate.score.reaches(question.agreement) {
      is_shown_or_outranked(candidate, result.matches, question)
    }
  }

  // Which stretches are shown, and in what order, doesn't depend on the thresholds.
  claim result.matches.map(found => found.first.day_number())
    == choose(score_season(History(days), question), question).map(one => one.stretch.first)

  history = History(days)
  searched = score_season(history, question)
  shown = choose(searched, question)
  matches = shown.map(one => describe(history, one, question, thresholds))
  prove every i, one in shown {
    matches[i].first.day_number() == one.stretch.first
      and matches[i].last.day_number() == one.stretch.last
  }

  prove every i, one in shown {
    is_score_of(one.score, matches[i].days, question.tolerances)
      and standing_of_match(matches[i], question.tolerances) == standing_of(one)
  }

  prove every candidate in searched {
    if candidate.score.reaches(question.agreement) {
      stretches.is_accounted_for(candidate, shown, question.period, question.limit)
    }
  }

  prove every candidate in searched {
    if candidate.score.reaches(question.agreement) {
      is_shown_or_outranked(candidate, matches, question)
    }
  }

  Report {
    period: history.days_of(question.period),
    tolerances: question.tolerances,
    thresholds,
    stretches_searched: searched.size,
    stretches_with_gaps: searched.count(candidate => candidate.score.missing > 0),
    followed_by: aftermath.tally(matches.map(found => Answers {
      frost: found.after.frost,
      rain: found.after.rain,
    })),
    outlook: outlook_after(
      history,
      shown.map(one => one.stretch.last),
      searched.map(one => one.stretch.last),
      question.after_days,
      thresholds,
    ),
    matches,
  }
}

fn choose(searched: [Scored], question: Question) -> List<Scored> {
  alike = searched.filter(candidate => candidate.score.reaches(question.agreement))
  stretches.closest(alike, question.period, question.limit)
}

// Sets each day of the stretch beside the day that has the same place in the period.
fn compare(history: History, stretch: Stretch, question: Question) -> List<ComparedDay> {
  claim are_compared_from(result, history.days, stretch.first, question)

  (now, then) = (history.days_of(question.period), history.days_of(stretch))
  List.filled_by(now.size, i => ComparedDay {
    date: then[i].date,
    comparisons: likeness.compare_days(now[i].weather, then[i].weather, question.tolerances),
  })
}

fn score_season(history: History, question: Question) -> List<Scored> {
  claim every one in result {
    one.stretch.last - one.stretch.first == question.period.last - question.period.first
  }

  // These are the season's stretches that end on or after the first day on record.
  claim every one in result {
    stretches.is_in_season(one.stretch.first, question.period, question.season_days)
  }

  claim every first: DayNumber {
    if stretches.is_in_season(first, question.period, question.season_days)
        and (any day in history.days {
          day.date.day_number() <= first + question.period.last - question.period.first
        }) {
      any one in result { one.stretch.first == first }
    }
  }

  claim if question.season_days <= stretches.half_a_year {
    every j in 0..result.size {
      every i in 0..j { result[i].stretch != result[j].stretch }
    }
  }

  claim every one in result {
    is_score_of(one.score, compare(history, one.stretch, question), question.tolerances)
  }

  first_on_record = history.first_day() else return []
  earliest = first_on_record - question.period.days() + 1
  stretches.in_same_season(question.period, question.season_days, earliest).map(stretch => Scored {
    stretch,
    score: score_of(compare(history, stretch, question), question.tolerances),
  })
}

fn score_of(days: [ComparedDay], tolerances: Tolerances) -> Score {
  claim is_score_of(result, days, tolerances)

  ranking.score(days.flat_map(day => day.comparisons), tolerances)
}

fn describe(history: History, found: Scored, question: Question, thresholds: Thresholds) -> Match {
  following = stretches.starting(found.stretch.last + 1, question.after_days)
  Match {
    first: Date.from_day_number(found.stretch.first),
    last: Date.from_day_number(found.stretch.last),
    agrees: found.score.agrees,
    differs: found.score.differs,
    missing: found.score.missing,
    days: compare(history, found.stretch, question),
    after: aftermath.of(history.days_of(following), thresholds),
  }
}
