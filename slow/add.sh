#!/bin/sh
# Checks that adding the package to a program warns of no guard, and no loop that may not end.
# Run it from the package's folder. It takes about two minutes if Stet's cache is empty.
set -e
package=$(pwd)
scratch=$(mktemp -d)
trap 'rm -rf "$scratch"' EXIT

cd "$scratch"
stet new caller tool empty > /dev/null
cd caller
stet add "$package" tax/taxrules > ../report 2>&1 || { cat ../report; exit 1; }
if grep -E 'unproved|could panic|may not terminate' ../report; then exit 1; fi
