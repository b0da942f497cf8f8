#!/bin/sh
# Checks that the example in README.md prints what README.md says.
set -eu

# Prints the lines of the code block in this language.
block() { sed -n "/^\`\`\`$1\$/,/^\`\`\`\$/p" README.md | grep -v '^```'; }

# A program inside the package imports it without a scope.
mkdir -p tmp/readme
block stet | sed 's|import local/|import |' > tmp/readme/main.stet
stet run tmp/readme/main.stet > tmp/readme/printed.txt
block text | diff - tmp/readme/printed.txt
