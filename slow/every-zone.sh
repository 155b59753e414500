#!/bin/sh
# Converts every supported date both ways in all 1,561 zones, which takes over a minute. Run it from
# the package's folder.
. test/common.sh

build_library dist/test/every-zone
build_host check
$out/check 1
