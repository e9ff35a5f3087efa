# Reviews

## 2027-01-09, at c6874e5

Two bugs, both in `copy`. All that's below was seen with the built program.

### Bugs, worst first

**1. A copy that's stopped can hide a lost edition for good.**

    head -c 300000000 /dev/urandom > big
    sexton init usb; sexton put usb scans big
    sexton init archive
    echo old | sexton put archive p; cp archive/pages saved
    echo new | sexton put archive p; cp saved archive/pages    # restored from a backup
    sexton copy usb archive    # press Ctrl-C while archive/pages is growing
    sexton copy usb archive    # as README.md says to
    sexton scavenge archive
    sexton get archive p

- *Right answer:* one of those commands prints `gap: p, edition 2, all of it, so edition 1 stands`.
  A copy that isn't stopped does, and exits with 4. SPEC.md says that a missing page is always
  reported as a gap, and README.md that the first scavenge reports such an edition once.
- *What it did:* no command mentioned edition 2. The stopped copy printed nothing, the second copy
  and the scavenge exited with 0, and `get` printed `old` and exited with 0.
- It's the same for SIGTERM, SIGHUP and SIGKILL, and for a stopped `put archive scans big`. Blank
  slots are hidden too: zero a document's slots and delete `directory`, and no `blank:` line is ever
  printed, though NOTES.md says that each is listed once.

**2. A copy takes minutes if it replaces many documents in a store with many free slots.**

- *Input:* put a file of 1 GB in B. Copy 20,000 one-line documents from A into B, and remove the
  large one from B. Edit all 20,000 in A, and run `copy A B`.
- *Right answer:* a few seconds. The same copy took 0.7 s into a store that never had the large
  document, and a scavenge of B takes 0.6 s.
- *What it did:* it took 509 s, on a RAM disk. A copy holds both stores for all of that time.

### For the owner to decide

README.md or NOTES.md allows each of these, but each could cost a user text.

1. **Should a copy warn when it frees text that was edited in TO?** Edit `p` once in the backup, and
   then twice in the archive. `copy archive usb` erases the backup's edit and exits with 0. Neither
   it nor the dry run prints more than `p: copied edition 3`. With one edit in each it does warn,
   and keeps the text, but only until the copy after the next edit.
2. **Should `--clear` go on if `directory` is there but can't be read?** Garble both slots of a
   short document, and let one read of `directory` fail. `--clear` erases both slots, the name is
   forgotten, and nothing mentions the directory. Without that failure, it refuses, with 4. And with
   no directory and one stray byte at the start of `pages`, it erases every document.
3. **Should a second `--clear` still refuse after a lost edition?** Take a store that has an older
   edition kept. Garble the newer one's first slots, and cut off the rest. The first `--clear` says
   that text is missing. The second erases those slots, though nothing was healed in between.
4. **Should retiring a drive carry over older text?** By README.md's steps, the new store gets none
   of the text that the old one kept for `--older`, and both copies exit with 0. Nor does it get the
   backup's whole edition 1 if the old drive's edition 2 has a gap. Copying the backup first would.
5. **Should `--older` reach more than one edition back?** Copy a whole edition 1, and then editions
   2 and 3 with a gap in each. Edition 1 is still in the backup's file, but no command prints it.
6. **Should a copy exit with 0 if FROM has lost an edition?** After FROM's `pages` is restored, it
   copies the older text and passes. The `gap:` line is only on standard error.
7. **Should `put` take a pipe that stopped halfway, or `/dev/stdin` over a gap?** Half a pipe
   replaces a whole document, and leaves nothing for `--older`. `get --partial | put … /dev/stdin`
   saves the gap's marker as text without `--force`, and `list` then calls the document whole.

The open question in NOTES.md behaves as it says: such a slot keeps every scavenge at 5.

### Also tried, with nothing wrong

- 53,000 random steps on two or three stores: puts, removals, copies, dry runs and `--clear`, mixed
  with garbled, zeroed, moved, cut and returning pages, lost directories, kills, a full drive, and
  failed writes and syncs. A fill that's killed can leave some of its pages filled, and loses none.
- Four loops of `put`, `copy` both ways and `--clear` at once.
- Odd document and folder names, linked folders, a store inside another, a store's own files put as
  documents, reports piped into `put`, and `--clear` with its output closed or full.

Real power cuts and real bad sectors weren't tried.
