#!/bin/sh
# A program that has any claim has to prove many of ours again, with its own types and functions.
# This ships the README's programs and the test ones that way. It takes a quarter of an hour, so run
# it by hand, from the top folder, after a change to a proof.
set -eu
. test/importers/project.sh

ship_with_a_claim() {
  printf '\npub fn least(a: Int, b: Int) -> Int {\n  claim result <= a\n\n  min(a, b)\n}\n' \
    >> src/main.stet
  stet prove >&2
  stet release >&2
  out/main
}

for example in $(whole_examples); do
  use_example $example
  ship_with_a_claim
done

for program in teams dates own_equality; do
  use_program $program
  ship_with_a_claim
done

use_program many_types
ship_with_a_claim > printed
diff "$importers/kinds.txt" printed
