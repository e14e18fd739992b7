#!/bin/sh
# Times only mean something in an optimized build, which tests and .stet scripts don't get.
set -e
stet build tests/large_tables.stet -o tmp/large_tables
tmp/large_tables
