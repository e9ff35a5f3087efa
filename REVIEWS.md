# Reviews

## 2027-01-09, second review, at 595afd8

Three more bugs, all seen with the built program. The code hasn't changed since the review below, so
its bugs and questions are still open. Wrong clocks, bad sectors and refused opens were simulated, by
changing the answers to the program's system calls.

### Bugs, worst first

**1. After one `put` with the clock too far ahead, earlier text can erase the last edit.**

    sexton init archive; sexton init usb
    echo one | sexton put archive p    # the clock says 2037, for this command alone
    cp -a archive saved
    echo two | sexton put archive p; echo three | sexton put archive p
    sexton copy archive usb
    rm -r archive; cp -a saved archive    # restored from a backup
    echo "a month's new work" | sexton put archive p
    sexton copy archive usb; sexton copy usb archive    # the monthly routine

- *Right answer:* the new work stands, or at least is kept, with a warning. NOTES.md says that the
  newest edition is the one that was made last, and the clock was right for both of the editions
  that compete. Without the one wrong clock, the new work stands, and `three` is kept for `--older`.
- *What it did:* the copies printed `p: kept newer edition 3` and `p: copied edition 3`, warned of
  nothing, and exited with 0. Both stores then had `three`, and `--older` found nothing in either.
- It happens in one store too. Put `one` and `two` as above, delete `directory`, and put `last`
  while the two slots of `two` can't be read. Once they can, `scavenge` frees `last` as a leftover
  and exits with 0.
- NOTES.md does say that an edition's time is never before that of the one it replaced, but not that
  this can cost an edit. README.md's limit is for a clock that's set back between a hidden edition
  and an edit, and here it wasn't.

**2. A copy that fails or is stopped never warns that it replaced text that was typed in TO.**

    head -c 300000000 /dev/urandom > big
    sexton init archive; sexton init usb
    echo "typed in usb" | sexton put usb p
    echo "typed in archive" | sexton put archive p; sexton put archive scans big
    sexton copy archive usb    # press Ctrl-C once usb/pages has passed 50 MB
    sexton copy archive usb    # as README.md says to

- *Right answer:* one of the copies warns `p, edition 1, is replaced, but its text stays for get
  --older`, as one that's left alone does. NOTES.md says that a copy warns of each that it keeps.
- *What it did:* neither copy named `p`. The second exited with 0, and only said `replaced while
  unreadable, and kept: slots 0-1`. After the next edit of `p` and copy, the text was gone.
- It's like bug 1 of the review below, but it needs no damage, and no signal either. Leave out
  `scans`, and fail the 8th or 9th sync of `usb/pages`. That copy exits with 3, the next prints
  `changed 0 documents`, and neither names `p`.

**3. A name that isn't UTF-8 is accepted, but can't be listed, and may have only 63 such bytes.**

    sexton init s
    echo a | sexton put s $'M\xfcller'; echo b | sexton put s $'M\xf6ller'    # Latin-1 file names
    sexton list s

- *Right answer:* two names that can be told apart and given to `get`, or else a refusal at `put`.
  NOTES.md says that a name is from 1 to 255 bytes, and only that control characters are replaced.
- *What it did:* `list` and `labels` printed both with U+FFFD for the letter, and `get` of the listed
  name exited with 1. Only the original bytes reach the text, and no command shows them.
- A Russian name of 72 bytes in Windows-1251 was refused with `must have from 1 to 255 bytes`. So
  was one of 64 bytes of `\xe0`, though 63 were accepted.

### For the owner to decide

1. **Should `copy` and `get --partial` go on past a page that comes and goes?** In a document of 977
   pages, 49 failed half of their reads. In 20 tries each, both commands always exited with 3.
   `get --partial` printed nothing, and `copy` never reached the 20 sound documents after it. That's
   the drive that one would want to retire, though the system's cache may hide it in a small store.
2. **Should a `put` by the first release be kept for `--older`?** Edit `q` with this release, and then
   put it with the first, which succeeds. This release's `get` prints that text, until its next
   scavenge erases it and exits with 0. README.md says to upgrade every computer, but not why.
3. **Should `copy` heal from an edition that has the very same text?** Put one file in A, and then in
   B, and damage a page in B. `copy A B` fills nothing, and `copy B A` replaces A's whole document by
   the one with the gap. It warns, and `--older` has the text, but no copy mends either store.
4. **Should `list` show a name in a form that `get` takes?** A control character is printed as U+FFFD,
   so the listed name finds nothing. That includes the carriage return from a Windows list of
   names, and the right-to-left mark in a Hebrew one.
5. **Should `remove` work on a full drive that has lost covers?** With three covers garbled, and after
   one `put` that didn't fit, `remove` and `--clear` always exit with 3, so neither can make room.
   `get` still works. A limit on the file's size stood in for the full drive.

### Also tried, with nothing wrong

- 90,000 simulated power cuts in `put`, `remove`, `copy`, `scavenge` and `--clear`, on damaged stores
  of both releases. Each kept, lost or garbled the unsynced sectors at random. Every document was
  old or new, or partly filled, and running the command again finished the job.
- Stores that the first release's own build had written: read, scavenged and copied both ways.
- Bad sectors with short reads and several kinds of error, a `pages` that may not be written, and a
  drive without links or file modes. A `directory` that's a pipe, a folder or a link to a device.
- A document of 4.5 GB, and a store of 100,000 documents. Copying those took 3 s, or 16 s into a
  store with 6 GB of free slots.
- Clocks in 1966 and thousands of years ahead, closed standard streams, and names that look like
  options.

Real power cuts, real bad sectors and a second user weren't tried.

## 2027-01-09, at c6874e5

Two bugs, both in `copy`. All that's below was seen with the built program.

### Bugs, worst first

**1. A copy that's stopped can hide a lost edition for good.**

    head -c 300000000 /dev/urandom > big
    sexton init usb; sexton put usb scans big
    sexton init archive
    echo old | sexton put archive p; cp archive/pages saved
    echo new | sexton put archive p; cp saved archive/pages    # restored from a backup
    sexton copy usb archive    # press Ctrl-C while archive/pages is growing
    sexton copy usb archive    # as README.md says to
    sexton scavenge archive
    sexton get archive p

- *Right answer:* one of those commands prints `gap: p, edition 2, all of it, so edition 1 stands`.
  A copy that isn't stopped does, and exits with 4. SPEC.md says that a missing page is always
  reported as a gap, and README.md that the first scavenge reports such an edition once.
- *What it did:* no command mentioned edition 2. The stopped copy printed nothing, the second copy
  and the scavenge exited with 0, and `get` printed `old` and exited with 0.
- It's the same for SIGTERM, SIGHUP and SIGKILL, and for a stopped `put archive scans big`. Blank
  slots are hidden too: zero a document's slots and delete `directory`, and no `blank:` line is ever
  printed, though NOTES.md says that each is listed once.

**2. A copy takes minutes if it replaces many documents in a store with many free slots.**

- *Input:* put a file of 1 GB in B. Copy 20,000 one-line documents from A into B, and remove the
  large one from B. Edit all 20,000 in A, and run `copy A B`.
- *Right answer:* a few seconds. The same copy took 0.7 s into a store that never had the large
  document, and a scavenge of B takes 0.6 s.
- *What it did:* it took 509 s, on a RAM disk. A copy holds both stores for all of that time.

### For the owner to decide

README.md or NOTES.md allows each of these, but each could cost a user text.

1. **Should a copy warn when it frees text that was edited in TO?** Edit `p` once in the backup, and
   then twice in the archive. `copy archive usb` erases the backup's edit and exits with 0. Neither
   it nor the dry run prints more than `p: copied edition 3`. With one edit in each it does warn,
   and keeps the text, but only until the copy after the next edit.
2. **Should `--clear` go on if `directory` is there but can't be read?** Garble both slots of a
   short document, and let one read of `directory` fail. `--clear` erases both slots, the name is
   forgotten, and nothing mentions the directory. Without that failure, it refuses, with 4. And with
   no directory and one stray byte at the start of `pages`, it erases every document.
3. **Should a second `--clear` still refuse after a lost edition?** Take a store that has an older
   edition kept. Garble the newer one's first slots, and cut off the rest. The first `--clear` says
   that text is missing. The second erases those slots, though nothing was healed in between.
4. **Should retiring a drive carry over older text?** By README.md's steps, the new store gets none
   of the text that the old one kept for `--older`, and both copies exit with 0. Nor does it get the
   backup's whole edition 1 if the old drive's edition 2 has a gap. Copying the backup first would.
5. **Should `--older` reach more than one edition back?** Copy a whole edition 1, and then editions
   2 and 3 with a gap in each. Edition 1 is still in the backup's file, but no command prints it.
6. **Should a copy exit with 0 if FROM has lost an edition?** After FROM's `pages` is restored, it
   copies the older text and passes. The `gap:` line is only on standard error.
7. **Should `put` take a pipe that stopped halfway, or `/dev/stdin` over a gap?** Half a pipe
   replaces a whole document, and leaves nothing for `--older`. `get --partial | put … /dev/stdin`
   saves the gap's marker as text without `--force`, and `list` then calls the document whole.

The open question in NOTES.md behaves as it says: such a slot keeps every scavenge at 5.

### Also tried, with nothing wrong

- 53,000 random steps on two or three stores: puts, removals, copies, dry runs and `--clear`, mixed
  with garbled, zeroed, moved, cut and returning pages, lost directories, kills, a full drive, and
  failed writes and syncs. A fill that's killed can leave some of its pages filled, and loses none.
- Four loops of `put`, `copy` both ways and `--clear` at once.
- Odd document and folder names, linked folders, a store inside another, a store's own files put as
  documents, reports piped into `put`, and `--clear` with its output closed or full.

Real power cuts and real bad sectors weren't tried.
