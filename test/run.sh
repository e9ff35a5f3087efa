#!/bin/sh
# Runs the built program, $PROGRAM, on real files. It starts in an empty folder.
set -eu

"$PROGRAM" init store
seq 1 5000 > register
"$PROGRAM" put store register register
"$PROGRAM" get store register | "$PROGRAM" put store copy

rm store/directory
"$PROGRAM" get store copy | cmp - register
