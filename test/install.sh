#!/bin/sh
# Ships each of the README's programs from a new project, as a user would. Some mistakes, such as an
# import from the project's root or a guard that only our own claims prove, only show from outside.
set -eu
. test/importers/project.sh

readme_block "Getting started" stet > src/main.stet
stet run > first_run
readme_block "Getting started" text | diff - first_run

for example in $(whole_examples); do
  use_example $example
  ship >> printed
done

diff - printed <<'END'
1. Ann 10
2. Bo 4
Ann led longest
Bo went ahead for good at 1970-01-07T00:00:00.000Z
Bo came back from 10 behind
Ann came back from 2 goals behind
Cy's best rank was 2
Ann finished 2 rounds on top
Ann led from round 1 to 2
1. Bo 5
2. Ann 5
Day 2: 1. Bo 1000, 2. Ann 0, 2. Cy 0
Day 3: 1. Ann 750, 2. Bo 500, 3. Cy 0
Ann went ahead for good at 1970-01-04T00:00:00.000Z
Ann came back from 1000 behind at 1970-01-02T00:00:00.000Z
END
