// When the text of an edition that has lost to another is kept, for `get --older`. A copy and a
// scavenge both ask here, so that a copy's last scavenge frees nothing that it has promised to
// keep.
import ./entry { Entry }
import ./label { Edition }

// Whether `winner` can be taken for an edit of `loser`, so that somebody chose to give that text
// up. If its number is no higher, it was made while `loser` couldn't be read or was in another
// store. A date that's still to come shows that a clock was wrong, and every later edit inherits
// that date, so `loser` may be the newer text.
fn supersedes(winner: Edition, loser: Edition, now: Moment) -> Bool {
  winner.number > loser.number and (winner.made_at <= now or loser.is_removal)
}

// Whether the pages of `loser` become free, now that `winner` stands.
pub fn frees(winner: Entry, loser: Edition, now: Moment) -> Bool {
  winner.is_whole() and supersedes(winner.edition, loser, now)
}

// Whether a copy of `winner` leaves the text of `replaced`, and so has to warn of it.
pub fn keeps_text(winner: Entry, replaced: Edition, now: Moment) -> Bool {
  replaced != winner.edition and not replaced.is_removal and not frees(winner, replaced, now)
}

// Whether `edition` lost to `standing`, and is kept even once that's whole.
pub fn is_kept_for_salvage(edition: Edition, standing: Edition, now: Moment) -> Bool {
  standing.outranks(edition) and not supersedes(standing, edition, now)
}
