// The only ways in which the package is meant to panic. `History.of` claims that it has no other.

pub fn comparator_is_not_strict() -> never {
  panic("the comparator has to be false for tied scores: use > and not >=")
}

pub fn comparator_is_not_an_ordering() -> never {
  panic("the comparator has to order scores as a sort's does")
}

pub fn figures_are_missing() -> never {
  panic("every score has to have the same number of figures, and at least one")
}
