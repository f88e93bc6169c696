# Notes

## Open questions
SPEC.md is a brief, so these were decided here. Where there was a choice, it's the one that keeps
files longer.

- **How long are the periods?** 90 idle days, 14 days of notice and 30 of holding, unless the
  office's policy says otherwise.
- **What if a notice can never be delivered?** Its bundles wait for good. To move on, take the
  member's rows out of the upload list, and the front desk gets the notice in their place.
- **Whose is a file that isn't in the upload list?** It might be anybody's, so only the front
  desk's notice names it. The members who share its bundle are told just how many such files it has.
- **Whose is a file that several members uploaded?** It's each one's, and each has to be told.
- **Who may claim a bundle?** Anyone, since a wrong claim only keeps files longer.
- **What's an edit?** A change of size or modification time, a file that has gone, a related file
  that has appeared, or a fresh upload. Contents aren't read, so a program that keeps both a file's
  size and its time goes unseen.

## Rules that must always hold
1. Nothing of mine is removed until I've had the full notice period and the full holding period,
   however seldom or often the command runs.
2. My time only starts once my notice is delivered, and days when I said I'd be away don't count.
3. If anyone claims or edits any file of a bundle, all of it stays or comes back, and its clock
   starts again from nothing.
4. My notice never lists another member's filenames, and theirs never lists mine.
5. Moving a file never loses it or overwrites another, even if the run is cut short.
6. A preview changes nothing, and shows what applying it would do.

## Other rules
