#!/bin/sh
# Backs up 300 documents and one of 100 MB, damages both stores, and heals each from the other.
# Then it clears the unreadable slots, so that both pass again.
set -eu

"$PROGRAM" init archive
"$PROGRAM" init usb
for row in $(seq 1 300); do
  seq "$row" 3000 | "$PROGRAM" put archive "row-$row" > /dev/null
done
seq 1 12000000 > register
"$PROGRAM" put archive register register
test "$("$PROGRAM" copy archive usb | tail -n 1)" = "changed 301 documents"

# Garbles one in 50 of the first 1,500 slots, beginning at a given one.
garble() {
  for slot in $(seq "$2" 50 1499); do
    head -c 4096 register | dd of="$1/pages" bs=4096 seek="$slot" conv=notrunc 2> /dev/null
  done
}

# The archive has the rows first and the backup has the register first, so no page is lost twice.
garble archive 1
garble usb 2
for row in $(seq 281 300); do
  echo "edited" | "$PROGRAM" put archive "row-$row" > /dev/null
done

# Both finish, with all of the text, and each warns of the other's unreadable slots.
"$PROGRAM" copy archive usb > /dev/null 2>&1 &
backup=$!
"$PROGRAM" copy usb archive > /dev/null 2>&1 &
heal=$!
for run in $backup $heal; do
  code=0
  wait "$run" || code=$?
  test "$code" = 5
done

# Retiring a drive leaves a store that passes a scavenge.
"$PROGRAM" init new
before=$(cksum usb/pages usb/directory)
code=0
"$PROGRAM" copy usb new > /dev/null 2>&1 || code=$?
test "$code" = 5
test "$(cksum usb/pages usb/directory)" = "$before"
"$PROGRAM" scavenge new

# So does clearing a healed store, which fails one last time.
for store in archive usb; do
  unreadable=$("$PROGRAM" labels "$store" | grep -c 'unreadable$')
  test "$unreadable" = 30
  code=0
  "$PROGRAM" scavenge "$store" --clear > report 2> /dev/null || code=$?
  test "$code" = 5
  test "$(tail -n 1 report)" = "cleared 30 slots"
  "$PROGRAM" scavenge "$store"
done
test "$("$PROGRAM" copy archive usb)" = "changed 0 documents"

for store in archive usb new; do
  "$PROGRAM" get "$store" register | cmp - register
  for row in $(seq 1 300); do
    if [ "$row" -le 280 ]; then seq "$row" 3000; else echo "edited"; fi > expected
    "$PROGRAM" get "$store" "row-$row" | cmp - expected
  done
done
