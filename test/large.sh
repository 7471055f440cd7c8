#!/bin/sh
# Runs large inputs, some of them very repetitive, through optimized code. They take seconds if
# building is linear, and would take hours if any part of it were quadratic.
set -e
stet build bench/main.stet -o tmp/large-test
timeout 120 tmp/large-test 2000000
