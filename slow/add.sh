#!/bin/sh
# Checks that adding the package to a program warns of no guard, and no loop that may not end,
# and that decoding a rule there gives the error that README.md describes.
# Run it from the package's folder. It takes about two minutes if Stet's cache is empty.
set -e
package=$(pwd)
scratch=$(mktemp -d)
trap 'rm -rf "$scratch"' EXIT

cd "$scratch"
stet new caller tool empty > /dev/null
cd caller
stet add "$package" tax/taxrules > ../report 2>&1 || { cat ../report; exit 1; }
if grep -E 'unproved|could panic|may not terminate' ../report; then exit 1; fi

cat > src/main.stet <<'END'
import json
import tax/taxrules { Rule }

data Settings is json.Json { rules: List<Rule> }

fn main() { _ = json.decode<Settings>("") }
END
if stet check > ../report 2>&1; then echo "A program that decodes rules compiled."; exit 1; fi
grep -F 'unmet-trait' ../report | grep -qF 'the part `rules.As` is a `tax/taxrules.…`' \
  || { cat ../report; exit 1; }
