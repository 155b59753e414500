#!/bin/sh
# Tests the sample clock. It runs in the package's folder.
. test/common.sh

build_library dist/test/clock
build_host clock

# Whole faces, and whole refusals.
{
  $out/clock 2027-01-06
  $out/clock 1952-07-21
  $out/clock 1985-01-21 420
  $out/clock 2057-10-01
  $out/clock 2200-02-13
  $out/clock 1900-01-30 -300
  $out/clock 2027-01-07 480
  $out/clock 2027-01-07 8
  $out/clock 2027-02-30 || echo "exit $?"
  $out/clock 2027-01-06 28800 || echo "exit $?"
  $out/clock tomorrow || echo "exit $?"
} > $out/clock.txt 2>&1
diff hosts/c/clock.expected $out/clock.txt

# Takes a date, a zone, and the name and the rest of a line that the face has to have.
shows() {
  $out/clock "$1" "$2" | grep -qx "$3  *$4" || fail "clock $1 $2 doesn't show $3 as $4"
}

shows 2027-07-02 -480 "Grandmother's birthday" "2027-07-03  tomorrow"
shows 2027-07-02 -480 "Grandmother" "2027-07-03  tomorrow  birthday 75"
shows 2027-07-03 -480 "Grandmother's birthday" "2027-07-03  today!"
shows 2027-07-03 -480 "Grandmother" "2027-07-03  today!  birthday 75"
shows 2029-07-10 540 "Grandmother's birthday" "2029-07-10  today!"
shows 2029-07-10 540 "Grandmother" "2029-07-10  today!  birthday 77"
shows 2029-07-11 540 "Grandmother's birthday" "2030-06-30  in 354 days"

# Each day of three years, apart from a leap day.
days=$(awk 'BEGIN {
  split("31 28 31 30 31 30 31 31 30 31 30 31", last)
  for (y = 2027; y <= 2029; y++) for (m = 1; m <= 12; m++) for (d = 1; d <= last[m]; d++) {
    print y "-" m "-" d
  }
}')

# Whatever a face names twice has the same countdown both times. Grandmother's is also the same in
# every zone, which covers the days on which the list has no room for her.
for zone in 480 -720 -480 0 420 540 840; do
  for today in $days; do
    echo "clock $today $zone"
    $out/clock "$today" $zone
  done
done > $out/faces.txt
awk -F '  +' '
  /^clock / { face = $0; split(face, words, " ") }
  NF >= 3 {
    key = $1 ~ /^Grandmother/ ? words[2] : face " " $1
    if (key in seen && seen[key] != $2 ", " $3) {
      print face ": " $1 " is " $2 ", " $3 ", but also " seen[key]
      exit 1
    }

    seen[key] = $2 ", " $3
  }' $out/faces.txt >&2

# Takes arguments that have to give only the usage.
is_misuse() {
  status=0
  $out/clock "$@" > $out/stdout 2> $out/stderr || status=$?
  [ $status = 2 ] && [ ! -s $out/stdout ] &&
    [ "$(cat $out/stderr)" = "usage: clock [YYYY-MM-DD [MINUTES_EAST_OF_GREENWICH]]" ] ||
    fail "clock $* doesn't give only the usage"
}

is_misuse 2027-01-07 480 extra
for zone in +0800 0800 -0500; do is_misuse 2027-01-06 "$zone"; done
for zone in 480 +480 0 -300; do shows 2027-01-06 "$zone" "New Year" "2027-02-06  in 31 days"; done

# No offset that's written in hours and minutes gives a face, and every zone in minutes does.
for sign in "" + - " " " +"; do
  for zone in 00 08 0480; do is_misuse 2027-01-06 "$sign$zone"; done
  for hours in $(seq -w 0 14); do
    for minutes in 00 30 45 :00 :30 :45; do
      zone=$sign$hours$minutes
      if $out/clock 2027-01-06 "$zone" > /dev/null 2>&1; then fail "'$zone' is read as minutes"; fi
    done
  done
done

for zone in $(seq -720 840) $(seq -f +%g 0 840) -0; do
  $out/clock 2027-01-06 "$zone" > /dev/null || fail "the zone '$zone' is refused"
done
