type Label = unlabeled | gap | rest

fn Label.text(self) -> Text {
  if self is :unlabeled { "" } else { @name }
}

fn run_count(runs: Frozen<Run>?) -> Int {
  if runs is some(run) { 1 + run_count(run.earlier) } else { 0 }
}

test "places are kept like a stack of labels, and never pile up" (steps: List<(Count, Label)>) {
  var places = Places.empty(), stack = List<Text>()
  for (count, label) in steps {
    places = places.passed_on(count, label.text())
    stack.truncate(count)
    stack.grow_to(count, label.text())
    expect List.filled_by(places.count, digit => copy place_in(places.latest, digit)) == stack
    expect run_count(places.latest) <= 15
  }
}

// Each letter is the place of one lost digit.
fn tally(letters: Str) -> Text {
  var places = Places.empty()
  for letter in letters.chars { places = places.passed_on(places.count + 1, "{letter}") }
  places.losses().map(loss => "{loss.count}{loss.place}").join(" ")
}

test tally {
  ""                => ""
  "abb"             => "2b 1a"
  "abbaa"           => "3a 2b"
  "baab"            => "2b 2a"
  "cbbaac"          => "2c 2b 2a"
  "onmlkjihgfedcba" => "1o 1n 1m 1l 1k 1j 1i 1h 1g 1f 1e 1d 1c 1b 1a"
}
