# Notes

There's no open question about the spec. README.md lists the program's known limits.

## Rules that must always hold
1. Nothing of mine is removed until I've had the full notice period and the full holding period,
   however seldom or often the command runs.
2. My time only starts once my notice is delivered, and days when I said I'd be away don't count. It
   runs from the delivery's day, and not from the day that it was typed in. Recording a delivery
   never changes a clock that's already running.
3. If anyone claims or edits any file of a bundle, all of it stays or comes back, and its clock
   starts again from nothing.
4. My notice never lists another member's filenames, and theirs never lists mine.
5. Moving a file never loses it or overwrites another, even if the run is cut short.
6. A preview changes nothing, and shows what applying it would do.
7. A file that returned to use gets its whole idle period, even if it's renamed or moved on the
   drive. Once that period is over, it can go on notice like any other file.
8. No file enters or leaves a holding folder that belongs to anyone but the drive's owner or whoever
   runs the command.
9. A folder that's made again for my file lets in nobody whom the old one kept out, apart from
   whoever runs the command, even if the run is cut short.
10. While a keep is in force, no file that it covers, or that's grouped with one, goes on notice,
    enters holding or is removed. After it ends, what it covered is removed only after a new notice
    and both full periods, however seldom the command runs.
11. My file never returns into a folder that's known to have become another member's.
12. A project comes back whole, and never mixed into another, even if a run is cut short.

## Other rules

### Grouping and use
- Only regular files are bundled. Folders outside holding are left alone, even emptied ones.
- Names with no words of their own, such as 2023.pdf and Draft.txt, all count as versions of one
  name. A dot only begins an extension if a letter follows it, perhaps after digits.
- What marks a repository counts whether it's on the drive or in holding. `objects` may be empty,
  but a `.git`, `.hg` or `.svn` folder with no file in it marks nothing.
- An edit is a change of size or time, a file that has gone, a fresh upload, or a related file that
  has appeared, even a kept one. Bundles that turn out to belong together all count as edited, and
  so does one with a file that's too deep, even if its folder has gone.
- An upload counts as use, even if the file's own time is old. A file or an upload that's dated in
  the future counts as in use until then.
- The depth limit doesn't apply inside holding, so a deeper file that's already there comes back.

### Owners and notices
- A file that several members uploaded is each one's, and each has to be told. A notice only counts
  the other files of a bundle. Anyone may claim one.
- Paths in the upload list have to match in case, and a row for a folder doesn't cover its files.
- A change to the upload list takes effect at the next `apply` or `bounced`. If the list can't be
  read, `bounced` still stops the clocks, and says that its notice shouldn't be sent yet.
- Whoever gains a file of an open bundle gets a new notice and both periods from its delivery, even
  if the bundle is in holding already.
- A bundle waits for good for a notice that's never delivered. Taking out that member's rows ends
  the wait, and the front desk is told of the files that then have no uploader.
- A new notice takes the place of one that's still in the outbox. Unless one of them bounces, the
  old one's delivery still counts for the bundles that it listed.
- `delivered --on` refuses a day after today, and always accepts today. If a bundle is waiting for
  the notice, it also refuses a day before that was written.
- A notice that an earlier version left undated counts as written when that version last saved the
  ledger. With no `latest_day`, it's when the last bundle that it listed went on notice, or when one
  that's waiting for it entered holding, if that's later.

### Time
- A bundle keeps the periods that were in force when it went on notice. But the idle period is the
  one in force at each run, though a longer one doesn't revive a return that an `apply` found over.
- A bundle moves on by at most one stage in a run, and `preview --on` shows just that one run. Its
  holding period starts when it's moved, however overdue that is.
- An absence may be recorded after the fact, and is made up for if the bundle is still there.
- Every command refuses to run while the clock is earlier than the day the ledger was last saved. A
  run dates its moves by the day that it began or ended, whichever is later.

### Keeps
- A keep is in force at once, and absences don't extend it. Keeping the same path or member again
  replaces the last day, which can't be before today. Keeps that overlap each stand alone, and only
  what has its own in force can be released.
- `keep` refuses the drive's top, anything in `Lost property`, a link or a path through one, a path
  with an empty name, `.` or `..` in it, and one that's neither on the drive nor held. A file is
  held if the ledger has it in holding, or it's found there. `keep-member` refuses a member whom the
  upload list doesn't have.
- A keep doesn't count the files that the scan leaves alone, so one on a skipped folder is accepted
  but "covers no file".
- A bundle that a keep has covered returns even if the keep ends or the upload list changes first.
  Its reason is `kept`, unless it's also `claimed`.
- A member's keep is matched with the open bundles by `apply`, `bounced`, `keep-member` and
  `release-member`, and once more by the first `apply` after its last day. `keep-member` and
  `release-member` need an upload list that can be read, but `keep` and `release` don't.

### Holding and removal
- Files only move within one file system. A bundle that can't be moved whole stays where it was, on
  notice. A returning file stays in holding while its folder can't be entered, as does all of a
  project while any of its folders can't. If a holding folder changes hands during a run, the
  bundles that need it stay as they are. In each case `apply` does the rest, exits with 1, and tries
  again next time.
- A removal stops at a file that has just changed, and the files before it are gone.
- A file that's missing after a removal was cut short counts as rescued if one that's in no bundle
  has its path, or its size and time. What's left then returns to use, and otherwise it's removed.
- A file under `Lost property/B7/` that no held bundle accounts for goes back to the drive.

### Returns
- A return spares the file's path, and every file with the size and time that it went on notice with
  or returns with. It has no effect on a bundle that's already open. One that an earlier version
  recorded spares only its path, and a file that was both edited and moved is idle from its edit.
- `(returned)` goes at the end of a file's name, unless the last dot comes after the first character
  and is followed by a letter somewhere and by no space. A name that wouldn't fit in 255 bytes loses
  what comes just before the mark. It keeps its first character, even at its extension's expense.
- A folder's place, at any level, is taken by anything that isn't a folder, or by a folder that
  belongs to neither whoever runs the command nor the owner that the bundle knew. Any other folder
  is used as it is.
- Bundles that return in one run share a folder's `(returned)` one, which gets the old one's rights,
  and so does a run that finishes their work. A name that another returning folder has is passed
  over.
- A project's place is also taken if that of any folder in it is, or if it has become a repository
  of another kind. A package that has only new names isn't another one, so the held files join it.
  Of projects inside one another, it's the outermost that goes to a new folder, and two bundles that
  have the same file of a project each get a folder of their own.
- If a name is taken while a project is only partly back, or only partly held, the rest still joins
  it, and just the files whose names are taken go to a new folder. That's told by one file: the
  first to go back, or the last to be held. If it has changed or gone, the rest of a return goes to
  a new folder, as does the held part if a name is taken. Another project that arrives just before
  the first file moves, and lacks that file's name, isn't noticed.
- A file that a power cut left both in holding and in its own place comes back beside itself. In a
  project, that second copy goes to a `(returned)` folder, and the rest stays together.

### Folders that are made again
- One whose owner, group and mode can't all be set is as open as rule 9 allows. It loses its
  set-group-ID bit if it loses its group, and always keeps a sticky bit. If it inherits a POSIX
  access control list, the group and others get just the rights that they both had.
- If the returning bundles knew it differently, it lets in nobody whom any of them knew it to keep
  out, and keeps only the owner or the group that they agree on. If one of them doesn't know it, as
  when an earlier version held it or the ledger was lost, it's private to whoever runs the command.
  A project's empty folders are only made again if they're known.
- If it's the runner's and its mode denies them something, as 0555 does, a run that's cut short may
  leave them their full rights.

### The office
- An office serves one drive, at the path that `apply` or `keep` first names. If the drive moves,
  change `drive` in ledger.json.
- If the ledger is lost, bundles are numbered from B1 again, and notices on from the highest in the
  outbox. If the outbox no longer has that one, an old notice can be mistaken for a new one.
