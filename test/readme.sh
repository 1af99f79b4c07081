#!/bin/sh
# README.md's first program prints just what it's shown to.
set -e
. test/shared/new_importer.sh

# Prints README.md's first block of this kind.
first_block() { sed -n "/^\`\`\`$1\$/,\$p" "$package/README.md" | sed '1d; /^```$/,$d'; }

first_block stet > src/main.stet
stet run > printed
first_block text | diff - printed
