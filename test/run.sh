#!/bin/sh
# Runs the built program, $PROGRAM, on real files. It starts in an empty folder.
set -eu

"$PROGRAM" init store
seq 1 5000 > register
"$PROGRAM" put store register register
"$PROGRAM" get store register | "$PROGRAM" put store copy

rm store/directory
"$PROGRAM" get store copy | cmp - register

# A real pipe from a get that finds a gap is refused, and the good pages stay.
dd if=/dev/zero of=store/pages bs=4096 seek=2 count=1 conv=notrunc 2> /dev/null
code=0
"$PROGRAM" get store register | sed s/1/2/ | "$PROGRAM" put store register || code=$?
test "$code" = 2
test "$("$PROGRAM" get store register --partial | tail -n 1)" = 5000
