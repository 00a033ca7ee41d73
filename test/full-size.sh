#!/bin/sh
# Runs millions of lines, and large audits, through optimized builds. Each program fails on a wrong answer.
set -e
for program in time_lookups time_recheck time_audits time_repeats check_audit_limits; do
  stet build "bench/$program.stet" -o "tmp/$program"
  "tmp/$program"
done
