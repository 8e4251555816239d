#!/bin/sh
# Builds the programs in bench/ and runs them, one at a time. Their time limits are for the optimized
# code that a user gets. A .stet file in test/ would get a development build, which can be over ten
# times slower.
set -eu

scratch=$(mktemp -d)
trap 'rm -rf "$scratch"' EXIT
for name in large large_history; do
  stet build "bench/$name.stet" -o "$scratch/$name"
  "$scratch/$name"
done
