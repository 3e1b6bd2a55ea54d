#!/bin/sh
# Builds and runs bench/comparators.stet.in. Run it from the project's top. That isn't a .stet file,
# or `stet prove` would prove the tree again for each shape of key.
set -eu
mkdir -p tmp
trap 'rm -f tmp/comparators tmp/comparators.stet' EXIT

cp bench/comparators.stet.in tmp/comparators.stet
stet build tmp/comparators.stet -o tmp/comparators
tmp/comparators
