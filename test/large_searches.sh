#!/bin/sh
# Runs large inputs, some of them very repetitive, through optimized code. They take seconds. The
# time limit only catches the worst slips, so it's test/work.py that holds each call to its cost.
set -e
stet build bench/main.stet -o tmp/large-test
timeout 120 tmp/large-test hostile 2000000
timeout 120 tmp/large-test anchors 10
