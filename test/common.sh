# Each script sources this from the package's folder. It has no #! line, so it isn't run as a test.
set -eu

fail() {
  echo "$1" >&2
  exit 1
}

# Builds the library as firmware would have it, in an empty folder that becomes $out. The scripts
# run at the same time, so each names a folder of its own. Any more arguments are options for cc.
build_library() {
  out=$1
  shift
  rm -rf "$out"
  stet build --lib c lunar.stet --freestanding -o "$out"
  cc -O2 -ffreestanding "$@" -c "$out/lunar_rt.c" -o "$out/lunar_rt.o"
}

# Builds hosts/c/NAME.c against that library, as $out/NAME. Any more arguments are options for cc.
build_host() {
  name=$1
  shift
  cc -O2 -Wall -Wextra -Werror "$@" -iquote "$out" "hosts/c/$name.c" "$out/lunar_rt.o" \
    "$out/liblunar.a" -o "$out/$name"
}
