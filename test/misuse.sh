#!/bin/sh
# Checks that a caller's program doesn't compile if it could get a rule that nobody wrote.
set -e
mkdir -p tmp/misuse

# Checks a program whose main holds these statements.
check() {
  cat > tmp/misuse/main.stet <<END
import csv
import taxrules

fn main() {
$(printf '  %s\n' "$@")
}
END
  stet check tmp/misuse/main.stet > tmp/misuse/report 2>&1
}

give_up() {
  echo "$1"
  cat tmp/misuse/main.stet tmp/misuse/report
  exit 1
}

accepted() {
  check "$@" || give_up "This should compile:"
}

# The first argument is what the error has to say, so that a slip in a case can't pass for a refusal.
refused() {
  reason=$1
  shift
  if check "$@"; then give_up "This shouldn't compile:"; fi
  grep -qF "$reason" tmp/misuse/report || give_up "The error should say $reason:"
}

# The csv library ignores columns that it doesn't know, so it may read lines but not rules.
accepted "_ = csv.decode<taxrules.Line>(\"\", ',')"
refused "hasn't opted in to CSV" "_ = csv.decode<taxrules.Rule>(\"\", ',')"
