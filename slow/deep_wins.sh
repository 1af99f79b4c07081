#!/bin/sh
# Does 20 times as much as test/deep_wins.sh, which takes many minutes. Run it from the project's
# top after a change to the search.
set -e
stet build tests/deep/wins.stet -o tmp/slow_wins
tmp/slow_wins 20
