#!/bin/sh
# Runs millions of lines, and large audits, through optimized builds. Each program fails on a wrong answer.
set -e
stet build bench/main.stet -o tmp/bench
tmp/bench
stet build bench/recheck.stet -o tmp/recheck
tmp/recheck
stet build bench/audit.stet -o tmp/audit
tmp/audit
stet build bench/repeats.stet -o tmp/repeats
tmp/repeats
stet build bench/ordinary.stet -o tmp/ordinary
tmp/ordinary
