#!/bin/sh
# Compares forced wins with other ways of finding them. slow/deep_wins.sh does more.
set -e
stet build tests/deep/wins.stet -o tmp/deep_wins
tmp/deep_wins 1
