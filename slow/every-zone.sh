#!/bin/sh
# Converts every supported date both ways in all 1,561 zones, which takes over a minute. Run it from
# the package's folder, after test/hosts.sh has built the program.
set -e
dist/check 1
