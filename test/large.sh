#!/bin/sh
# Solves games of up to four million positions, and times judging on boards of every size.
set -e
stet build tests/large/main.stet -o tmp/large
tmp/large
