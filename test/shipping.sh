#!/bin/sh
# Ships a program that asks every question, from a new project.
set -eu
. test/importers/project.sh

# A function that callers can use has to be added to questions.stet.
for name in $(sed -n 's/^pub fn \([A-Za-z]*\.\)\{0,1\}\([a-z_]*\).*/\2/p' \
  "$package/standings.stet" "$package/career.stet"); do
  grep -q "[. (]$name(" "$importers/questions.stet" || { echo "nothing asks $name"; exit 1; }
done

use_program every_question
ship > printed
diff "$importers/answers.txt" printed
