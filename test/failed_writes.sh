#!/bin/sh
# Runs README.md's three programs on a simulated disk that fails, and then loses its power.
set -e
. test/importer/setup.sh

# Each program becomes a module, whose `run` is its `main`.
for example in 1 2 3; do
  readme_program "$example" | sed 's/^fn main/pub fn run/' > "src/example_$example.stet"
done

sed 's|^import recordlog|import local/recordlog|' "$package/demo/log_files.tests" \
  > src/log_files.tests
cp "$package/test/importer/failed_writes.tests" src
stet test src/failed_writes.tests
