#!/bin/sh
# Runs README.md's own commands, and expects what it shows. It runs in the package's folder.
. test/common.sh

readme=$PWD/README.md

# Prints the block of README.md that follows the line <!-- test: NAME -->.
block() {
  awk -v marker="<!-- test: $1 -->" '
    $0 == marker { is_next = 1; next }
    is_next && /^```/ { if (is_found) exit; is_found = 1; next }
    is_found
    END { exit !is_found }' "$readme" || fail "README.md has no block named $1"
}

# The commands run unchanged, in a folder that has what they need of the package's. Only
# `stet release` is left out, since it would prove and test everything again.
top=dist/test/readme
rm -rf $top
build_library $top/dist/c
cp -R hosts $top
cd $top

for example in clock birthday list; do
  block "$example commands" > commands.sh
  block "$example output" > $example.expected
  sh -e commands.sh > $example.txt
  diff $example.expected $example.txt
done

# The page shows these two programs in full.
for example in birthday list; do
  block "$example source" | diff hosts/c/$example.c -
done

# The rest is about options for x86-64.
[ "$(uname -m)" = x86_64 ] || exit 0

# The build without floating point is tried with each way of turning it off, and at three levels.
block "build without floating point" > build.sh
grep -q -e ' -mno-sse ' build.sh || fail "README.md's command doesn't turn floating point off"
for option in -mno-sse -mgeneral-regs-only; do
  for level in -O0 -O2 -Os; do
    rm -f dist/clock
    sh -c "$(sed "s/ -mno-sse / $option /" build.sh) $level -Wall -Wextra -Werror"
    dist/clock 2027-01-06 480 | diff clock.expected -
  done
done
