#!/bin/sh
# Compares the time that it takes to play a win out with the time that it takes to find it.
set -e
stet build tests/pace/main.stet -o tmp/pace
tmp/pace
