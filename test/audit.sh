#!/bin/sh
# Compares the search with other ways of finding wins. slow/audit.sh does 20 times as much.
set -e
stet build tests/audit/main.stet -o tmp/audit
tmp/audit wins 1
