#!/bin/sh
# Compares judging and solving with other ways of finding verdicts. slow/audit.sh does more.
set -e
stet build tests/audit/main.stet -o tmp/verdicts
tmp/verdicts verdicts 1
