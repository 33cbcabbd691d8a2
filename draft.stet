// A result that its operation is still working on.

part of doubt

type Draft { copies: Copies, is_exact: Bool, is_known_noise: Bool = false, history: Warnings }

// Gives each lost digit a place, from the source's places or else the operation's label.
inline fn Draft.finish(take self, source: Places, label: Str) -> Number {
  lost = count_lost(@copies, @is_exact, @is_known_noise)
  Number {
    copies: @copies,
    is_exact: @is_exact,
    is_known_noise: @is_known_noise,
    history: @history,
    places: source.passed_on(lost, label),
  }
}
