# Notes

There's no open question about the spec. README.md explains the words that are used here.

## Rules that must always hold
1. Erasing every directory page loses no committed document.
2. When two pages claim one position, the newest committed edition wins.
3. A page whose label names another owner is never overwritten.
4. A missing page is always reported as a gap. I'm never given damaged or older text in its place.
5. I get older text only by `--older`, and then from one committed edition, with every gap reported.
   That's text from before the edition that stands. README.md's limits say when a newer one is lost.
6. If an edit is cut short, I have the whole old edition or the whole new one. If it said that it
   was done, I have the new one. After a whole slot is torn, the old one may need `--older`.
7. Without `--force`, a `put` never empties a document, or replaces one that's missing text from
   standard input.
8. `scavenge` exits with 0 only if no text is missing and every slot has a label.
9. A copy never changes either of FROM's files, and `--dry-run` writes to neither store. It fills a
   gap only from that very edition.
10. A copy never costs TO committed text, except for a whole edition that's newer. While the edition
    that stands is dated later than the clock, no copy or scavenge frees committed text that it
    beats.
11. If a copy exits with 0, TO has every document of FROM whole, at that edition or a newer one,
    even after a power cut. If it's cut short, each document in TO has its old edition, or all that
    could be read of the new one. A page of FROM that won't read costs it only that page.
12. No unreadable slot is freed unless I give `--clear`, none while text is missing, and never one
    whose read fails. After `--clear`, every document reads as it would after a plain scavenge, even
    if the power is cut.
13. Stopping a run never hides a lost edition, a blank slot or replaced text.

## Other rules

### Names and editions
- A name has from 1 to 255 bytes, since it has to fit in a label. A byte that isn't UTF-8 counts
  as four. Names are compared byte for byte. The control characters include marks that change the
  direction of text, and the line and paragraph separators.
- Each edition is a whole copy, so an edit needs room for the old one and the new one. Free slots
  are reused, but the file only shrinks when they're at its end.
- A `put` or `remove` that exits with 3 may or may not have taken effect, and it's safe to repeat.
- A refused `put` changes no document, but unless its name is at fault, it may scavenge first, as
  `get` does. It's refused even if standard input has the very text that's missing. Any `FILE`
  counts as a named file, even a pipe.
- A removal is an edition of one page, which stays so that old pages can't bring the document back.
  Edition numbers go on from it. `get` and `remove` read that page before they say that the document
  is gone, while `list` takes the directory's word.
- If two editions have the same time and number, text outranks a removal, and then the longer text
  wins.

### Older text
- A document that's put while no label or directory names it starts again at edition 1.
- What's kept for a date that's still to come takes in drafts, whose committed pages may be hidden,
  but not a removal, which has no text. A copy reads the clock once, when it has both stores.
- While a document has a gap, its damaged and older pages are kept for salvage. The first scavenge
  after it's put again, removed or made whole by a copy frees them, unless another rule keeps them.
- `--older` reads every label, and goes by the edition that a scavenge would let stand, ties
  included. Any page counts, even a damaged one, a cover or one that a scavenge would free, so an
  edition with gaps or no text can hide a whole one that's older still.

### Damage
- A lost cover isn't missing text, so it's no reason to exit with 4 or to refuse a `put`, and a
  copy's `gap:` lines leave it out.
- A document that only the directory remembers stays listed, as one long gap, until it's put again
  or removed. So does a newer edition that has text, if all its slots are unreadable or blank. A
  removal or an empty edition that's lost in that way is reported once, and gives way to older
  pages.
- A directory that can't be read, for any reason, counts as missing. It's never saved through a
  symbolic link.
- A page's read that fails is tried three times. Unreadable pages are tried again by `list`, and by
  any command on a document that has a gap or isn't listed. An error that's about the whole drive,
  such as that it's busy or gone, ends the command with 3.
- The directory isn't told of a page that fails, or reads as damaged, just after it was checked. A
  copy that could fill none of a document's pages prints no line for it, and doesn't count it as
  changed.

### Reports and warnings
- A scavenge that wasn't asked for reports on standard error. The exit code is then that of the
  command's own work.
- A copy warns of each old edition that it keeps, unless that's a removal. After a run that's
  stopped or fails, that warning may be about a replacement that's yet to be made.
- If a warning of rule 13 can't be written, the change isn't made. `put`, `remove` and `copy` then
  exit with 3, and `get` and `list` still answer. A `scavenge` that can't print its report changes
  nothing.
- `get`, `list` and `scavenge` give their answers even on a drive that's full or read-only. A
  directory that can't be saved is only a warning, except that `scavenge` and `copy` exit with 3.
- Commands on one store wait for each other. A copy holds both of its stores until it's done. A
  store is held while a scavenge's report or a copy's warning is printed, but not other output.

### Clearing
- If the scavenge that comes first can't save the directory, `--clear` clears nothing.
- `--clear` goes by its own two reads of a slot. It leaves one that fails either of them, and clears
  one that only failed in the scan, if it now reads and has no label. It stops with 3, and prints no
  count, if a slot that it listed turns out to have a label after all, or if one that it has written
  still can't be read.

### Copying
- A copy scavenges TO first, and again last if it changed a document. So it uses up TO's one listing
  of a blank slot or a lost edition, but never FROM's. What it found in each store before it began
  goes to standard error, and so does the last scavenge's report, if that has either of those.
- A copy's `gap:` lines include an edition that only TO's directory had, unless the copy brought
  that edition or a newer one.
- Two folders are one store if they have the same `pages` file, even by a hard link. If `pages`
  is a symbolic link that leads out of its folder, no command may open it, so `copy` exits with 3.
- A TO that's read-only makes `copy` exit with 3, even with nothing to do, or with `--dry-run`. A
  dry run can't foresee any other failure to write, such as a full drive, or a page of FROM that
  fails after its check.
- A copy stops with 3 at the first write that fails, or if a page of TO that it has just checked
  goes bad. It then prints the lines of the documents that it has finished, but no gaps and no
  count.
