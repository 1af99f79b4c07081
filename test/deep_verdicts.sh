#!/bin/sh
# Compares judging and solving with other ways of finding verdicts. slow/deep_verdicts.sh does more.
set -e
stet build tests/deep/verdicts.stet -o tmp/deep_verdicts
tmp/deep_verdicts 1
