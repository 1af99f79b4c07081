#!/bin/sh
# The whole of test/audit.sh's comparison, which takes some minutes. Run it from the project's top
# after a change to the search.
set -e
stet build tests/audit/main.stet -o tmp/slow_audit
tmp/slow_audit 20
