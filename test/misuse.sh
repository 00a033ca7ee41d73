#!/bin/sh
# Checks that a caller's program doesn't compile if it could get a rule that nobody wrote.
set -e
mkdir -p tmp/misuse

# Checks a program that has the current $declarations, and whose main holds these statements.
declarations=
check() {
  cat > tmp/misuse/main.stet <<END
import bytes
import csv
import format
import json
import taxrules { CustomerType, Line, Prefix, Rule, RuleBook, State }
import time { Date }

$declarations

fn main() {
$(printf '  %s\n' "$@")
}
END
  stet check tmp/misuse/main.stet > tmp/misuse/report 2>&1
}

give_up() {
  echo "$1"
  cat tmp/misuse/main.stet tmp/misuse/report
  exit 1
}

accepted() {
  check "$@" || give_up "This should compile:"
}

# The first argument is what the error has to say, so that a slip in a case can't pass for a refusal.
refused() {
  reason=$1
  shift
  if check "$@"; then give_up "This shouldn't compile:"; fi
  grep -qF "$reason" tmp/misuse/report || give_up "The error should say $reason:"
}

# The csv library ignores columns that it doesn't know, so it may read lines but not rules.
accepted "_ = csv.decode<Line>(\"\", ',')"
refused OnlyReadByLoadRules "_ = csv.decode<Rule>(\"\", ',')"

# A read that may have failed can't go straight into a rule.
start='id: "computers", priority: 20, rate: 4'
origin='origin: State.from_name("SP")'
product='product: Prefix.read("8471 ")'
last_day='last_day: Date.read("31/12/2026")'
refused type-mismatch "_ = Rule { $start, $origin, $product, $last_day }"

for field in "$origin" 'destination: State.from_name("BA")' 'customer: CustomerType.of(65536)' \
  "$product" 'first_day: Date.of(2027, 2, 29)' "$last_day"; do
  name=${field%%: *}
  value=${field#*: }
  refused type-mismatch "_ = Rule { $start, $name: $value }"
  refused type-mismatch "var rule = Rule { $start }" "rule.$name = $value" 'Console.print("{rule}")'
  refused type-mismatch "_ = Rule { $start, $name: none }"
  refused type-mismatch "_ = Rule { $start, $name: :given($value) }"
  accepted "_ = Rule { $start, $name: :given($value else return) }"
done

# JSON would skip `produto`, and leave the rule open to every product.
pc='{"id":"pc","priority":20,"rate":4,"produto":{"given":"8471"}}'
declarations='data Settings is json.Json { rules: List<Rule> }'
refused OnlyReadByLoadRules "_ = json.decode<Settings>(\`{\"rules\":[$pc]}\`)"
declarations='data Settings is json.Json { rule: Rule }'
refused OnlyReadByLoadRules "_ = json.decode<Settings>(\`{\"rule\":$pc}\`)"

# No format may read a rule, however it's held. The same program has to compile with a line in the
# rule's place, which shows that the rule is what's refused.
only_lines_are_read() {
  declarations=$(echo "$1" | sed s/ITEM/Line/g)
  accepted "_ = $2"
  declarations=$(echo "$1" | sed s/ITEM/Rule/g)
  refused OnlyReadByLoadRules "_ = $2"
}

for reader in 'json.Json json.decode' 'bytes.Bytes bytes.try_decode'; do
  trait=${reader% *}
  call="${reader#* }<Settings>(\"\")"
  for holder in ITEM 'ITEM?' 'List<ITEM>' 'Map<Text, ITEM>' '(Int, ITEM)' 'Box<ITEM>'; do
    only_lines_are_read "data Settings is $trait { held: $holder }" "$call"
  done

  only_lines_are_read "type Settings is $trait = nothing | one(ITEM)" "$call"
  only_lines_are_read "type Settings is $trait = distinct ITEM" "$call"
  only_lines_are_read "type Settings is $trait = distinct List<ITEM>" "$call"
  only_lines_are_read "data Inner { held: ITEM }
data Settings is $trait { inner: Inner }" "$call"
done

only_lines_are_read 'type Settings is csv.Csv = distinct ITEM' "csv.decode<Settings>(\"\", ',')"
only_lines_are_read 'data Settings is json.Json { held: format.Flat<ITEM> }' \
  'json.decode<Settings>("")'

# A prefix of the caller's own can be read, but a whole book can't.
declarations='data Settings is json.Json { prefix: Prefix }'
accepted '_ = json.decode<Settings>("")'
declarations='data Settings is json.Json { book: RuleBook }'
refused unmet-trait '_ = json.decode<Settings>("")'
