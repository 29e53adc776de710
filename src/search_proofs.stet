// What a search's report has to say. Each section defines one of `run`'s claims.
part of search

// ## No day is in two matches, or in a match and the period

spec fn no_day_is_shared(matches: [Match], period: Stretch) -> Bool {
  (every i in 0..matches.size {
    every j in 0..i {
      every day: Int { not (has_day(matches[i], day) and has_day(matches[j], day)) }
    }
  })
    and every found in matches {
      every day in period.first..=period.last { not has_day(found, day) }
    }
}

spec fn has_day(found: Match, day: Int) -> Bool {
  found.first.day_number() <= day <= found.last.day_number()
}

// ## The period, each match's comparisons and the days after it are those of the record

spec fn is_true_to_the_record(
  report: Report,
  days: [DayWeather],
  question: Question,
  thresholds: Thresholds,
) -> Bool {
  period = question.period
  report.tolerances == question.tolerances
    and report.thresholds == thresholds
    and are_days_from(report.period, days, period.first, period.last - period.first + 1)
    and every found in report.matches {
      are_compared_from(found.days, days, found.first.day_number(), question)
        and found.last.day_number() == found.first.day_number() + found.days.size - 1
        and found.agrees == verdicts_in(found.days, :agrees)
        and found.differs == verdicts_in(found.days, :differs)
        and found.missing == verdicts_in(found.days, :missing)
        and are_days_from(found.after.days, days, found.last.day_number() + 1, question.after_days)
        and aftermath.is_true_to_its_days(found.after, thresholds)
    }
}

// Whether each day from `first` on is compared with the one that has its place in the period.
spec fn are_compared_from(
  shown: [ComparedDay],
  days: [DayWeather],
  first: Int,
  question: Question,
) -> Bool {
  shown.size == question.period.last - question.period.first + 1 and every i, day in shown {
    day.date.day_number() == first + i
      and likeness.are_comparisons_of(
        day.comparisons,
        recorded(days, question.period.first + i),
        recorded(days, first + i),
        question.tolerances,
      )
  }
}

spec fn verdicts_in(days: [ComparedDay], verdict: Verdict) -> Int {
  opaque
  ranking.count_verdicts(days.flat_map(day => day.comparisons), verdict)
}

// ## The matches are the closest stretches from the same season of earlier years

spec fn are_the_closest(matches: [Match], season: [Scored], question: Question) -> Bool {
  matches.size <= question.limit
    and (every found in matches {
      stretches.is_in_season(found.first.day_number(), question.period, question.season_days)
        and is_alike_enough(found.agrees, found.differs + found.missing, question.agreement)
    })
    and are_closest_first(matches, question.tolerances)
    and none_is_passed_over(season, matches, question)
}

spec fn is_alike_enough(agrees: Int, not_agreeing: Int, agreement: Int) -> Bool {
  agrees * 100 >= (agrees + not_agreeing) * agreement
}

spec fn could_match(candidate: Scored, question: Question) -> Bool {
  score = candidate.score
  is_alike_enough(score.agrees, score.differs + score.missing, question.agreement)
}

spec fn are_closest_first(matches: [Match], allowed: Tolerances) -> Bool {
  every i in 1..matches.size {
    ranks_as_high(
      standing_of_match(matches[i - 1], allowed),
      standing_of_match(matches[i], allowed),
    )
  }
}

spec fn none_is_passed_over(season: [Scored], matches: [Match], question: Question) -> Bool {
  every candidate in season {
    if could_match(candidate, question) { is_shown_or_outranked(candidate, matches, question) }
  }
}

// A stretch that's clear of the period is a match, or gives way to one that it overlaps and that
// ranks as high, or to a full list of ones that rank as high.
spec fn is_shown_or_outranked(candidate: Scored, matches: [Match], question: Question) -> Bool {
  not stretches.share_no_day(candidate.stretch, question.period)
    or (any found in matches {
      overlaps(found, candidate.stretch) and gives_way_to(candidate, found, question.tolerances)
    })
    or (matches.size == question.limit
      and every found in matches { gives_way_to(candidate, found, question.tolerances) })
}

spec fn overlaps(found: Match, stretch: Stretch) -> Bool {
  found.first.day_number() <= stretch.last and stretch.first <= found.last.day_number()
}

spec fn distance_numerator_of(days: [ComparedDay], allowed: Tolerances) -> Int {
  opaque
  ranking.total_numerator(
    days.flat_map(day => day.comparisons),
    ranking.common_denominator(allowed),
  )
}

spec fn is_score_of(score: Score, days: [ComparedDay], allowed: Tolerances) -> Bool {
  score.agrees == verdicts_in(days, :agrees)
    and score.differs == verdicts_in(days, :differs)
    and score.missing == verdicts_in(days, :missing)
    and score.distance_numerator == distance_numerator_of(days, allowed)
}

// All that decides a stretch's place in the list.
spec data Standing { not_agreeing: Int, missing: Int, distance_numerator: Int, first: Int }

spec fn standing_of_match(found: Match, allowed: Tolerances) -> Standing {
  Standing {
    not_agreeing: found.differs + found.missing,
    missing: found.missing,
    distance_numerator: distance_numerator_of(found.days, allowed),
    first: found.first.day_number(),
  }
}

spec fn standing_of(candidate: Scored) -> Standing {
  Standing {
    not_agreeing: candidate.score.differs + candidate.score.missing,
    missing: candidate.score.missing,
    distance_numerator: candidate.score.distance_numerator,
    first: candidate.stretch.first,
  }
}

// The closer ranks higher, and then the more recent.
spec fn ranks_as_high(a: Standing, b: Standing) -> Bool {
  if a.not_agreeing != b.not_agreeing { return a.not_agreeing < b.not_agreeing }
  if a.missing != b.missing { return a.missing < b.missing }
  if a.distance_numerator != b.distance_numerator {
    return a.distance_numerator < b.distance_numerator
  }

  a.first >= b.first
}

spec fn gives_way_to(candidate: Scored, found: Match, allowed: Tolerances) -> Bool {
  ranks_as_high(standing_of_match(found, allowed), standing_of(candidate))
}

// What `stretches.closest` promises of the stretches also holds of the matches that describe them.
proof fn describing_keeps_the_ranking(
  matches: [Match],
  shown: [Scored],
  season: [Scored],
  question: Question,
) {
  require matches.size == shown.size and every i, one in shown {
    matches[i].first.day_number() == one.stretch.first
      and matches[i].last.day_number() == one.stretch.last
      and is_score_of(one.score, matches[i].days, question.tolerances)
      and standing_of_match(matches[i], question.tolerances) == standing_of(one)
  }

  require every candidate in season {
    if could_match(candidate, question) {
      stretches.is_accounted_for(candidate, shown, question.period, question.limit)
    }
  }

  claim none_is_passed_over(season, matches, question)
}

// ## What followed is counted once for each match, and for each searched stretch, by one rule

spec fn counts_what_followed(
  report: Report,
  season: [Scored],
  days: [DayWeather],
  after_days: Int,
  thresholds: Thresholds,
) -> Bool {
  (matches, followed_by) = (report.matches, report.followed_by)
  matches_end = matches.map(found => found.last.day_number())
  stretches_end = season.map(one => one.stretch.last)
  aftermath.are_counts_of(followed_by.frost, matches.map(found => found.after.frost))
    and aftermath.are_counts_of(followed_by.rain, matches.map(found => found.after.rain))
    and report.stretches_searched == season.size
    and report.outlook.size == after_days
    and every i, entry in report.outlook {
      entry.within_days == i + 1
        and is_tally_after(entry.matches, days, matches_end, entry.within_days, thresholds)
        and is_tally_after(entry.season, days, stretches_end, entry.within_days, thresholds)
    }
}
