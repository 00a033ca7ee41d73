#!/bin/sh
# Runs millions of lines through an optimized build. The program fails on a wrong answer.
set -e
stet build bench/main.stet -o tmp/bench
tmp/bench
stet build bench/recheck.stet -o tmp/recheck
tmp/recheck
