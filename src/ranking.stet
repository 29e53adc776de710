// Scores a stretch by its days' comparisons, and says which of two scores is closer.
import ./likeness { Comparison, Measure, Tolerance, Tolerances, Verdict, thousandths_apart }
import ./weather { Weather }

// ## Distances

// A comparison's distance is how far apart its two sides are, divided by its tolerance. That's a
// fraction, so it's kept as a numerator, over the common denominator of the search's tolerances.

// In thousandths. A tolerance of zero is weighed as the smallest one above it, and one that's left
// out divides nothing.
fn divisor(tolerance: Tolerance?) -> i128 { max(tolerance?.units else 1, 1) }

// Every tolerance divides this, so fractions of them add up exactly. It's at most 10^28.
pub fn common_denominator(allowed: Tolerances) -> i128 {
  claim result > 0 and every measure: Measure {
    if allowed.get(measure) is some(tolerance) { result % max(tolerance.units, 1) == 0 }
  }

  divisor(allowed.temperature_c) * divisor(allowed.pressure_trend_hpa) * divisor(allowed.wind_deg)
    * divisor(allowed.rain_mm)
}

spec fn true_numerator(one: Comparison, denominator: Int) -> Int {
  opaque
  (thousandths_apart(one) else 0) * (denominator / max(one.tolerance.units, 1))
}

// A numerator, over the denominator, is exactly how far apart the sides are, over the tolerance.
pub proof fn nothing_is_rounded(
  all: [Comparison],
  now: Weather,
  then: Weather,
  allowed: Tolerances,
) {
  require likeness.are_comparisons_of(all, now, then, allowed)
  claim common_denominator(allowed) > 0 and every one in all {
    true_numerator(one, common_denominator(allowed)) * max(one.tolerance.units, 1)
      == (thousandths_apart(one) else 0) * common_denominator(allowed)
  }
}

pub spec fn total_numerator(comparisons: [Comparison], denominator: Int) -> Int {
  comparisons.sum(one => true_numerator(one, denominator))
}

fn numerator_of(one: Comparison, denominator: i128) -> i128? {
  claim (result else 0) == true_numerator(one, denominator)

  (try likeness.amount_apart(one.difference, one.winds)).units
    * (denominator / divisor(one.tolerance))
}

// ## Scores

// Counts of a stretch's comparisons, and the sum of the distances of those that aren't missing.
pub data Score { agrees: Size, differs: Size, missing: Size, distance_numerator: i128 }

pub spec fn count_verdicts(comparisons: [Comparison], verdict: Verdict) -> Int {
  comparisons.count(one => one.verdict == verdict)
}

pub fn score(comparisons: [Comparison], tolerances: Tolerances) -> Score {
  claim result.agrees == count_verdicts(comparisons, :agrees)
  claim result.differs == count_verdicts(comparisons, :differs)
  claim result.missing == count_verdicts(comparisons, :missing)
  claim result.agrees + result.differs + result.missing == comparisons.size
  claim result.distance_numerator == total_numerator(comparisons, common_denominator(tolerances))

  denominator = common_denominator(tolerances)
  var distance_numerator: i128 = 0
  for one in comparisons {
    if numerator_of(one, denominator) is some(known) { distance_numerator += known }
  }

  Score {
    agrees: comparisons.count(one => one.verdict is :agrees),
    differs: comparisons.count(one => one.verdict is :differs),
    missing: comparisons.count(one => one.verdict is :missing),
    distance_numerator,
  }
}

// ## Which score is closer, and which is close enough

// Lower is closer, and the first field that differs decides. Distances leave out what's missing, so
// they only decide between stretches that miss equally many values.
pub data Rank is Ordered { not_agreeing: Int, missing: Int, distance_numerator: i128 }

pub fn Score.rank(self) -> Rank {
  Rank {
    not_agreeing: @differs + @missing,
    missing: @missing,
    distance_numerator: @distance_numerator,
  }
}

// Of two stretches of one length, the closer has more that agree, or else fewer that are missing.
pub proof fn ranks_by_agreement_then_gaps_then_distance(a: Score, b: Score) {
  require a.agrees + a.differs + a.missing == b.agrees + b.differs + b.missing
  claim (a.rank() < b.rank())
    == ((b.agrees, a.missing, a.distance_numerator) < (a.agrees, b.missing, b.distance_numerator))
}

pub type Percent = Int where 1 <= it <= 100

pub fn Score.reaches(self, agreement: Percent) -> Bool {
  claim result == (@agrees * (100 - agreement) >= (@differs + @missing) * agreement)
  claim if agreement == 100 { result == (@differs == 0 and @missing == 0) }

  @agrees * 100 >= (@agrees + @differs + @missing) * agreement
}

// Whether `left` is what remains of `had` once any number of its values are lost.
spec fn remains_of(left: [Comparison], had: [Comparison]) -> Bool {
  left.size == had.size and every i in 0..had.size {
    left[i] == had[i] or (left[i].verdict is :missing and had[i].verdict is not :missing)
  }
}

// A stretch that loses values doesn't become a match, and always ranks as further away.
pub proof fn losing_values_never_helps(
  left: List<Comparison>,
  had: List<Comparison>,
  allowed: Tolerances,
  agreement: Percent,
) {
  require remains_of(left, had) and left != had
  claim score(left, allowed).rank() > score(had, allowed).rank()
  claim if score(left, allowed).reaches(agreement) { score(had, allowed).reaches(agreement) }

  prove count_verdicts(left, :agrees) <= count_verdicts(had, :agrees)
}
