#!/bin/sh
# Checks what README.md promises to firmware: no C library, heap or floating point, 80 KiB of flash
# and under 2 KB of stack. It runs in the package's folder.
. test/common.sh

if [ "$(uname -sm)" != "Linux x86_64" ]; then
  echo "hosts/c/bare.c and the search for floating point only know Linux on x86-64" > "$SKIP_FILE"
  exit 0
fi

build_library dist/test/bare -fno-stack-protector

# The link fails if anything at all is needed from the C library or the compiler's own.
build_host bare -ffreestanding -fno-stack-protector -nostdlib -static
$out/bare || fail "hosts/c/bare.c exited with $?"

# On x86-64, an F32 or an F64 is worked on in these registers. It's no use looking for the old x87
# instructions too, since the integer constants that lie between functions can read as those.
objdump -d --no-show-raw-insn $out/lunar_rt.o $out/liblunar.a > $out/library.s
grep -q from_gregorian $out/library.s || fail "the library wasn't disassembled"
if grep -E '%[xyz]mm' $out/library.s; then
  fail "those instructions need a floating-point unit"
fi

# Flash holds the code, the constants and the data's first values.
flash=$(size --totals $out/lunar_rt.o $out/liblunar.a | awk '/TOTALS/ { print $1 + $2 }')
[ "$flash" -le $((80 * 1024)) ] || fail "the library takes $flash bytes of flash"
