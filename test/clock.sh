#!/bin/sh
# Tests the sample clock's own rules. It runs in the package's folder.
set -eu

fail() {
  echo "$1" >&2
  exit 1
}

# The other scripts run at the same time, so this has a folder of its own.
out=dist/sample
stet build --lib c lunar.stet --freestanding -o $out
cc -O2 -iquote $out hosts/c/clock.c $out/lunar_rt.c $out/liblunar.a -o $out/clock

# Takes a date, a zone, and the name and the rest of a line that the face has to have.
shows() {
  $out/clock "$1" "$2" | grep -qx "$3  *$4" || fail "clock $1 $2 doesn't show $3 as $4"
}

shows 2027-07-02 -480 "Grandmother's birthday" "2027-07-03  tomorrow"
shows 2027-07-02 -480 "Grandmother" "2027-07-03  tomorrow  birthday 75"
shows 2027-07-03 -480 "Grandmother's birthday" "2027-07-03  today!"
shows 2027-07-03 -480 "Grandmother" "2027-07-03  today!  birthday 75"
shows 2029-07-10 540 "Grandmother's birthday" "2029-07-10  today!"
shows 2029-07-10 540 "Grandmother" "2029-07-10  today!  birthday 77"
shows 2029-07-11 540 "Grandmother's birthday" "2030-06-30  in 354 days"

# Each day of three years, apart from a leap day.
days=$(awk 'BEGIN {
  split("31 28 31 30 31 30 31 31 30 31 30 31", last)
  for (y = 2027; y <= 2029; y++) for (m = 1; m <= 12; m++) for (d = 1; d <= last[m]; d++) {
    print y "-" m "-" d
  }
}')

# Whatever a face names twice has the same countdown both times. Grandmother's is also the same in
# every zone, which covers the days on which the list has no room for her.
for zone in 480 -720 -480 0 420 540 840; do
  for today in $days; do
    echo "clock $today $zone"
    $out/clock "$today" $zone
  done
done > $out/faces.txt
awk -F '  +' '
  /^clock / { face = $0; split(face, words, " ") }
  NF >= 3 {
    key = $1 ~ /^Grandmother/ ? words[2] : face " " $1
    if (key in seen && seen[key] != $2 ", " $3) {
      print face ": " $1 " is " $2 ", " $3 ", but also " seen[key]
      exit 1
    }

    seen[key] = $2 ", " $3
  }' $out/faces.txt >&2

# Takes arguments that have to give only the usage.
is_misuse() {
  status=0
  $out/clock "$@" > $out/stdout 2> $out/stderr || status=$?
  [ $status = 2 ] && [ ! -s $out/stdout ] &&
    [ "$(cat $out/stderr)" = "usage: clock [YYYY-MM-DD [MINUTES_EAST_OF_GREENWICH]]" ] ||
    fail "clock $* doesn't give only the usage"
}

is_misuse 2027-01-07 480 extra
for zone in +0800 0800 -0500; do is_misuse 2027-01-06 "$zone"; done
for zone in 480 +480 0 -300; do shows 2027-01-06 "$zone" "New Year" "2027-02-06  in 31 days"; done

# No offset that's written in hours and minutes gives a face, and every zone in minutes does.
for sign in "" + - " " " +"; do
  for zone in 00 08 0480; do is_misuse 2027-01-06 "$sign$zone"; done
  for hours in $(seq -w 0 14); do
    for minutes in 00 30 45 :00 :30 :45; do
      zone=$sign$hours$minutes
      if $out/clock 2027-01-06 "$zone" > /dev/null 2>&1; then fail "'$zone' is read as minutes"; fi
    done
  done
done

for zone in $(seq -720 840) $(seq -f +%g 0 840) -0; do
  $out/clock 2027-01-06 "$zone" > /dev/null || fail "the zone '$zone' is refused"
done

# The rest is about options for x86-64.
[ "$(uname -m)" = x86_64 ] || exit 0

# README.md's last cc command is for firmware without floating point. This runs that very command,
# in this script's folder and with each way of turning it off, and expects README.md's face.
build=$(sed -e :more -e '/\\$/ { N; s/\\\n//; b more' -e '}' README.md | grep '^cc ' | tail -n 1 |
  sed "s| -mno-sse||; s|dist/clock|$out/clock|; s|dist/c|$out|g")
awk '/^```/ { is_face = /text/; next } is_face' README.md > $out/face.txt
for option in -mno-sse -mgeneral-regs-only; do
  for level in -O0 -O2 -Os; do
    rm $out/clock
    sh -c "$build $option $level -Wall -Wextra -Werror"
    $out/clock 2027-01-06 480 | diff $out/face.txt -
  done
done
