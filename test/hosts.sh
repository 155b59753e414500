#!/bin/sh
# Builds the library as firmware would have it, and tests it from C. It runs in the package's folder.
set -eu

stet build --lib c lunar.stet --freestanding -o dist/c
cc -O2 -ffreestanding -c dist/c/lunar_rt.c -o dist/c/lunar_rt.o

for program in check clock; do
  cc -O2 -Wall -Wextra -Werror -iquote dist/c "hosts/c/$program.c" dist/c/lunar_rt.o \
    dist/c/liblunar.a -o "dist/$program"
done

# Every date of every year, in every zone that's a whole number of quarter hours.
dist/check 15

{
  dist/clock 2027-01-06
  dist/clock 1952-07-21
  dist/clock 1985-01-21 420
  dist/clock 2057-10-01
  dist/clock 2200-02-13
  dist/clock 1900-01-30 -300
  dist/clock 2027-01-07 480
  dist/clock 2027-01-07 8
  dist/clock 2027-02-30 || echo "exit $?"
  dist/clock 2027-01-06 28800 || echo "exit $?"
  dist/clock tomorrow || echo "exit $?"
} > dist/clock.txt 2>&1
diff hosts/c/clock.expected dist/clock.txt
