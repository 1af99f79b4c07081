#!/bin/sh
# Does 20 times as much as test/deep_verdicts.sh, which takes many minutes. Run it from the project's
# top after a change to the search, to judging or to solving.
set -e
stet build tests/deep/verdicts.stet -o tmp/slow_verdicts
tmp/slow_verdicts 20
