#!/bin/sh
# Builds the library as firmware would have it, and tests it from C. It runs in the package's folder.
set -eu

stet build --lib c lunar.stet --freestanding -o dist/c
cc -O2 -ffreestanding -c dist/c/lunar_rt.c -o dist/c/lunar_rt.o

for program in check; do
  cc -O2 -Wall -Wextra -Werror -iquote dist/c "hosts/c/$program.c" dist/c/lunar_rt.o \
    dist/c/liblunar.a -o "dist/$program"
done

# Every date of every year, in every zone that's a whole number of quarter hours.
dist/check 15
