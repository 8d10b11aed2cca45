#!/bin/sh
# Proves the package in a program that imports it. An importer gets neither proofs/found/ nor the
# longer search, so the package's own proof doesn't show this.
set -e
. test/importer/setup.sh

# This machine's cache would supply the proofs that an importer has to search for.
STET_CACHE="$work/cache" stet prove deps
