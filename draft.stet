// A result that its operation is still working on.

part of doubt

type Draft { copies: Copies, is_exact: Bool, is_known_noise: Bool = false, history: Warnings }

inline fn Draft.finish(take self) -> Number {
  Number {
    copies: @copies,
    is_exact: @is_exact,
    is_known_noise: @is_known_noise,
    history: @history,
  }
}
