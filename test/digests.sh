#!/bin/sh
# Runs a tenth of the callers' load on one core and on several, since `stet test` uses no threads.
# The expected answers came from the package's first version, which shared none of today's sorting
# or searching code.
set -e
stet build bench/main.stet -o tmp/digests-test

check() {
  for cores in 1 4; do
    answers=$(STET_CORES=$cores timeout 120 tmp/digests-test callers "$1" 10)
    if [ "$answers" != "$2" ]; then
      echo "$1 on $cores cores gave: $answers" >&2
      exit 1
    fi
  done
}

check genome \
  "49388 absent, 79033 hits, 1 fragments with thousands, 1 repeats of 21977, digest dda5f63c5777ee51"
check reads \
  "49575 absent, 67160 hits, 2 fragments with thousands, 187 repeats of 150, digest 43fe490f071b8c7d"
check code \
  "52085 absent, 44018 hits, 0 fragments with thousands, 1 repeats of 986, digest 4b20ec100e4c6109"
