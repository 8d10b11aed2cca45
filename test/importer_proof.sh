#!/bin/sh
# Adds the package to a fresh program, and proves it there. An importer gets neither proofs/found/
# nor the longer search, so the package's own proof doesn't show this.
set -e

package=$PWD
work=$(mktemp -d)
trap 'rm -rf "$work"' EXIT
cd "$work"

# This machine's cache would supply the proofs that an importer has to search for.
export STET_CACHE="$work/cache"

stet new program tool empty > /dev/null
cd program
stet add "$package" local/recordlog
stet prove deps
