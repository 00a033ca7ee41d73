#!/bin/sh
# Checks that README.md's first example prints what README.md says it does.
set -e
mkdir -p tmp/readme

# Prints the first block of code in this language.
first_block() {
  awk -v fence="\`\`\`$1" 'inside && /^```/ { exit } inside { print } $0 == fence { inside = 1 }' README.md
}

# Inside its own folder, the package has no scope in its name.
first_block stet | sed 's|tax/taxrules|taxrules|' > tmp/readme/main.stet
first_block text > tmp/readme/expected
stet build tmp/readme/main.stet --dev -o tmp/readme/main
tmp/readme/main | diff tmp/readme/expected -
