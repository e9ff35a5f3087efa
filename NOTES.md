# Notes

## Open questions
- **What if the directory remembers a newer edition than any label shows?** That happens when
  `pages` is restored from a backup. Directories are only hints, so the labels win. The scavenge
  that finds this lists the newer edition as a gap, once, and the older one is served from then on.
- **What if every page of a document is lost, and the directory too?** Nothing is left that names
  it. The scavenger can only list the slots that have no label, and not even those if the file was
  cut short.

## Rules that must always hold
1. Erasing every directory page loses no committed document.
2. When two pages claim one position, the newest committed edition wins.
3. A page whose label names another owner is never overwritten.
4. A missing page is always reported as a gap. I'm never given damaged or older text in its place.
5. If an edit is cut short, I have the whole old edition or the whole new one. If it said that it
   was done, I have the new one.
