#!/bin/sh
# The whole of the comparisons in test/audit.sh and test/verdicts.sh, which take many minutes. Run it
# from the project's top after a change to the search, to judging or to solving.
set -e
stet build tests/audit/main.stet -o tmp/slow_audit
tmp/slow_audit wins 20
tmp/slow_audit verdicts 20
