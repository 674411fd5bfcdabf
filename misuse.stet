// The only ways in which the package is meant to panic. proved.stet claims that it has no other.

import ./score { Score }
import ./spec/ranking { is_ordering }

internal fn comparator_is_not_strict<S: Copy + Owned>(_is_ahead: fn(S, S) -> Bool) -> never {
  proved require not is_ordering(_is_ahead)

  panic("the comparator has to be false for tied scores: use > and not >=")
}

internal fn scores_beat_each_other<S: Copy + Owned>(_is_ahead: fn(S, S) -> Bool) -> never {
  proved require not is_ordering(_is_ahead)

  panic("two scores beat each other: write a tiebreak as (a.points, a.goals) > (b.points, b.goals)")
}

internal fn comparator_is_not_an_ordering<S: Copy + Owned>(_is_ahead: fn(S, S) -> Bool) -> never {
  proved require not is_ordering(_is_ahead)

  panic("the comparator has to order scores as a sort's does")
}

internal fn figures_are_missing<S: Score>() -> never {
  proved require not has_all_figures<S>()

  panic("every score has to have the same number of figures, and at least one")
}

spec fn has_all_figures<S: Score>() -> Bool {
  every a: S {
    every b: S { 0 < a.figures().size == b.figures().size }
  }
}
