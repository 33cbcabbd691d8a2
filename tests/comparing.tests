import doubt { Number, RandomBits, Seeded, Warning, exact }
import ./samples { about_one }

with RandomBits = Seeded(1)

fn answers(a: Number, b: Number) -> Text {
  "{a.less_than(b)} {a.at_most(b)} {a.equals(b)} {a.at_least(b)} {a.greater_than(b)}"
}

test "numbers that are clearly apart, or exactly equal, compare as floats do" {
  expect answers(about_one(), exact(2)) == "yes yes no no no"
  expect answers(exact(2), about_one()) == "no no no yes yes"
  expect answers(exact(-0.0), exact(0)) == "no yes yes yes no"
  expect answers(exact(F64.nan()), exact(F64.nan())) == "no no no no no"
  expect about_one().less_than(exact(2)).report() == "yes"
}

test "only the questions on which the copies disagree are unstable" {
  expect answers(about_one(), exact(1)) == "no unstable unstable yes unstable"
  expect about_one().equals(exact(1), "done").report() == "unstable (unstable comparison in done)"
}

test "the majority decides, and opposite questions get opposite answers" (seed: u64) {
  with RandomBits = Seeded(seed) {
    (a, b) = (exact(1).over(exact(3)), exact(1).over(exact(3)))
    verdict = a.less_than(b)
    expect verdict.majority() != a.at_least(b).majority()

    above = about_one().greater_than(exact(1))
    count = above.votes.count(vote => vote)
    expect above.majority() == if count == 4 { above.votes[0] } else { count > 4 }
  }
}

test "an unstable choice keeps only the digits that both numbers share" {
  verdict = about_one().greater_than(exact(1), "sign")
  expect verdict.choose(exact(1), exact(-1)).report() == "noise (unstable comparison in sign)"
  expect verdict.choose(exact(2.7182), exact(2.7183)).report()
    == "2.718 (unstable comparison in sign)"
}

test "a stable choice doesn't take the warnings of the number that it passed over" {
  infinite = exact(1).over(exact(0))
  expect exact(0).equals(exact(0)).choose(exact(5), infinite).report() == "5"
  expect exact(1).equals(exact(0)).choose(exact(5), infinite).report()
    == "Infinity (division by zero)"
}

test "warnings pass through a comparison, and on to what's computed after it" {
  gap = about_one().minus(exact(0.999999), "gap")
  verdict = exact(0).less_than(gap)
  expect verdict.answer() == :yes
  expect verdict.warnings() == [Warning { trouble: :cancellation, label: "gap" }]
  expect exact(3).after(verdict).times(exact(2)).report() == "6 (severe cancellation in gap)"
}
