#!/bin/sh
# Tests the built library from C. It runs in the package's folder.
. test/common.sh

build_library dist/test/hosts
build_host check

# Every date of every year, in every zone that's a whole number of quarter hours.
$out/check 15
