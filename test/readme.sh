#!/bin/sh
# Follows README.md as a newcomer would, with the page's own code and commands.
set -eu

readme=$PWD/README.md
scratch=$(mktemp -d)
trap 'rm -rf "$scratch"' EXIT
export TMPDIR="$scratch"

# Prints the page's code blocks in one language, from the first number to the second.
blocks() {
  awk -v fence="\`\`\`$1" -v first="$2" -v last="$3" '
    $0 == "```" { is_inside = 0 }
    is_inside && first <= count && count <= last
    $0 == fence { is_inside = 1; count++ }
  ' "$readme"
}

eval "$(blocks sh 1 1)"
blocks stet 1 1 > src/main.stet

# The last command runs the program, so only its output is compared.
eval "$(blocks sh 2 2 | sed '$d')"
eval "$(blocks sh 2 2 | tail -n 1)" > "$scratch/printed"
blocks text 1 1 | diff - "$scratch/printed"

blocks stet 2 99 >> src/main.stet
grep -q '^test "' src/main.stet
stet test
