#!/bin/sh
# Edits, damages and scavenges a store with a document of 100 MB, while other runs write to it.
set -eu

"$PROGRAM" init store
seq 1 12000000 > register
"$PROGRAM" put store register register

writers=""
for plot in $(seq 1 20); do
  echo "plot $plot" | "$PROGRAM" put store "plot $plot" > /dev/null &
  writers="$writers $!"
done
for writer in $writers; do wait "$writer"; done

cp register first
cp store/pages backup
echo "one more line" >> register
"$PROGRAM" put store register register
rm store/directory
"$PROGRAM" get store register | cmp - register
test "$("$PROGRAM" list store | grep -c 'whole$')" = 21

slot=$("$PROGRAM" labels store | grep 'register, edition 2, page 1000 of' | cut -f 1)
dd if=/dev/zero of=store/pages bs=4096 seek="$slot" count=1 conv=notrunc 2> /dev/null
code=0
"$PROGRAM" scavenge store > report || code=$?
test "$code" = 4
test "$(grep '^gap' report)" = "gap: register, edition 2, page 1000, bytes 3068929-3072000"

code=0
"$PROGRAM" put store register < register || code=$?
test "$code" = 2

cat backup >> store/pages
"$PROGRAM" get store register --older | cmp - first

"$PROGRAM" remove store register
test "$("$PROGRAM" get store 'plot 7')" = "plot 7"
