// What happened in the days after a stretch.
import json { Json }
import sql { Row }
import ./units { Amount }
import ./weather { Answer, DayWeather }

pub type FrostThreshold = Amount where -20 <= it <= 20
pub type RainThreshold = Amount where 0 <= it <= 500

// Frost is a reading at or below `frost_c`, and rain is a total of more than `rain_mm`.
pub data Thresholds is Json, Row { frost_c: FrostThreshold, rain_mm: RainThreshold }

pub data Aftermath is Json { frost: Answer, rain: Answer, days: List<DayWeather> }

// One day is enough for a yes, and it takes all of them to make a no.
pub spec fn is_true_to_its_days(after: Aftermath) -> Bool {
  (after.frost is :yes) == (any day in after.days { day.weather.frost is :yes })
    and (after.frost is :no) == (every day in after.days { day.weather.frost is :no })
    and (after.rain is :yes) == (any day in after.days { day.weather.rain is :yes })
    and (after.rain is :no) == (every day in after.days { day.weather.rain is :no })
}

pub fn of(days: [DayWeather]) -> Aftermath {
  claim result.days == days and is_true_to_its_days(result)

  Aftermath {
    frost: on_any(days, day => day.weather.frost),
    rain: on_any(days, day => day.weather.rain),
    days,
  }
}

fn on_any(days: [DayWeather], answer: fn(DayWeather) -> Answer) -> Answer {
  if days.any(day => answer(day) is :yes) { return :yes }
  if days.all(day => answer(day) is :no) { :no } else { :unknown }
}

pub data Counts { yes: Int, no: Int, unknown: Int }
pub data Tally { frost: Counts, rain: Counts }
pub Tally is Json

// Each answer is counted as what it is, so an unknown is never counted as a no.
pub spec fn are_counts_of(counts: Counts, answers: [Answer]) -> Bool {
  counts.yes == answers.count_of(:yes)
    and counts.no == answers.count_of(:no)
    and counts.unknown == answers.count_of(:unknown)
}

pub fn tally(all: [Aftermath]) -> Tally {
  claim are_counts_of(result.frost, all.map(one => one.frost))
  claim are_counts_of(result.rain, all.map(one => one.rain))

  Tally { frost: count(all.map(one => one.frost)), rain: count(all.map(one => one.rain)) }
}

fn count(answers: [Answer]) -> Counts {
  claim result.yes + result.no + result.unknown == answers.size

  Counts {
    yes: answers.count(answer => answer is :yes),
    no: answers.count(answer => answer is :no),
    unknown: answers.count(answer => answer is :unknown),
  }
}
