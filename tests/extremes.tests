// Minimums and maximums. A running one meets the same close call again and again.
import doubt { Number, RandomBits, Seeded, exact, parse, with_copies }
import random
import ./fractions { decimal, is_right }
import ./samples { about_one, extremes_of, residual }

test "the extremes of equal readings don't differ" (seed: u64) with RandomBits = Seeded(seed) {
  (high, low) = extremes_of(List.filled_by(51, _ => parse("100.37")))
  expect high.greater_than(low).answer() is not :yes
  expect "{high.minus(low)}" == "noise"

  change = high.minus(exact(100))
  expect is_right("{change}", decimal("0.37")) and change.digits() >= 12
}

test "the range of ordinary readings is right" (seed: u64) with RandomBits = Seeded(seed) {
  (high, low) = extremes_of(List.filled_by(1000, index => parse("100.{21 + index % 17}")))
  range = high.minus(low)
  expect is_right("{range}", decimal("0.16"))
    and range.digits() >= 11
    and range.warnings().is_empty()
}

test "the worst residual is noise" (seed: u64) with RandomBits = Seeded(seed) {
  var of_thirds = exact(0), of_roots = exact(0)
  for n in 1..=1000 {
    x = exact(F64(n))
    of_thirds = of_thirds.max(x.over(exact(3)).times(exact(3)).minus(x))
    of_roots = of_roots.max(x.sqrt().minus(exact(F64(n).sqrt())).abs())
  }

  expect "{of_thirds}" == "noise"
  expect "{of_roots}" == "noise"
}

test "a clear winner keeps its copies, and an exact bound holds" (seed: u64)
    with RandomBits = Seeded(seed) {
  winner = parse("100.37")
  larger = winner.max(parse("100.21"))
  expect larger.copies == winner.copies and larger.report() == "100.370000000000"

  held = residual().max(exact(0))
  expect held.copies.all(x => x >= 0.0) and held.sqrt().copies.all(x => not x.is_nan())
}

// Combines the numbers in any order and grouping, as a loop or a tournament might.
fn combine(
  take rest: List<Number>,
  edit rng: random.Rng,
  pick: fn(Number, Number) -> Number,
) -> Number {
  while rest.size > 1 {
    removed = rest.swap_remove(rng.below(rest.size))
    index = rng.below(rest.size)
    rest[index] = pick(rest[index], removed)
  }

  rest[0]
}

test "however often a decimal is read, its extremes are as one reading" (seed: u64)
    with RandomBits = Seeded(seed) {
  var rng = random.new(seed)
  drawn = List.filled_by(3, _ => "{rng.between(-9999, 9999)}e{rng.between(-330, 300)}")
  for text in drawn + ["0.5", "-1e-400", "1.7976931348623158e308"] {
    readings = List.filled_by(rng.between(1, 60), _ => parse(text))
    high = combine(readings, edit rng, (a, b) => a.max(b))
    low = combine(readings, edit rng, (a, b) => a.min(b))
    expect high.greater_than(low).answer() is not :yes and high.less_than(low).answer() is not :yes
    expect "{high}" == "{readings[0]}" and "{low}" == "{readings[0]}"
  }
}

// Two single readings are rounded alike on 1 seed in 280.
test "a long run's maximum and minimum aren't rounded alike" {
  for seed in 0..3000 {
    with RandomBits = Seeded(seed) {
      readings = List.filled_by(60, index => exact(F64(10021 + index % 2)).over(exact(100)))
      (high, low) = extremes_of(readings)
      expect high.minus(low).digits() < 15
    }
  }
}

// Each figure is a copy. The minimum of the negations has to mirror the maximum.
fn larger_copies(a: Str, b: Str) -> Text {
  (x, y) = (from_figures(a), from_figures(b))
  expect x.negated().min(y.negated()).negated().copies == x.max(y).copies
  x.max(y).copies.map(value => "{value}").join("")
}

fn from_figures(figures: Str) -> Number {
  var values = [0.0; 8]
  for index, figure in figures.bytes { values[index] = F64(figure - '0') }
  with_copies(values)
}

test larger_copies {
  "23452345", "12341234" => "23452345"  // One wins in every copy.
  "33333333", "12451245" => "33453345"  // One's copies are all equal.
  "33223322", "15514414" => "35224422"  // The leader keeps its lowest copies.
  "15514414", "33223322" => "35224422"
  "11221122", "12121212" => "12221122"  // The first of the highest copies is spared.
  "12222222", "21111111" => "21222222"  // That was the leader's only low one.
}

test "a tie with an exact bound doesn't warn, and a NaN always wins" with RandomBits = Seeded(1) {
  one = about_one()
  expect one.max(exact(1)).copies == one.copies and one.max(exact(1)).warnings().is_empty()
  expect one.min(exact(1)).copies == [1.0; 8]
  expect one.min(exact(0)).is_exact and exact(2).max(one).is_exact

  nan = exact(F64.nan())
  expect [one.min(nan), nan.min(one), one.max(nan), nan.max(one)].all(x => x.value().is_nan())
}

test "holding a doubtful difference at zero doesn't make it exact" {
  // The truth is 1e-20, but on one seed in ten no copy is above zero.
  with RandomBits = Seeded(each(0..100)) {
    gap = parse("0.1").minus(parse("0.09999999999999999999"))
    for held in [exact(0).max(gap), gap.max(exact(0)), exact(0).min(gap.negated())] {
      expect not held.is_exact and "{held}" == "noise"
      expect exact(1).over(held).warnings().any(warning => warning.trouble is :division_by_noise)
    }
  }
}

test "an exact winner has the loser's warnings" (seed: u64) with RandomBits = Seeded(seed) {
  smaller = exact(1).over(exact(0), "pole").min(exact(5))
  expect smaller.is_exact and smaller.report() == "5 (division by zero in pole)"
}
