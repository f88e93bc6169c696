# Notes

## Decided
SPEC.md is a brief, and left these open. The owner has decided them.

- **Should a project's links come back?** No. Links are never held or made again, so one is lost if
  the emptied folder is deleted, and stays behind if the project returns to a new folder.
- **Is a package another one if it has only new names?** No. That can't be told from a file that was
  saved in the emptied folder, so the held files join it.
- **What if a name is taken while a project is half moved?** The rest still joins it, and only the
  files whose names are taken go to a new folder.
- **What if a delivery's day is before its notice was written?** It's refused, if a bundle is
  waiting for that notice.
- **When was an older ledger's notice written?** On the day that the ledger was last saved by a
  version that left the notice undated. Later saves don't move that day.
- **How long are the periods?** 90 idle days, 14 days of notice and 30 of holding, unless the
  office's policy says otherwise.
- **What if a notice can never be delivered?** Its bundles wait for good. To move on, take the
  member's rows out of the upload list. The front desk gets the notice for a file that then has no
  uploader, but nobody stands in for them on a file that somebody else uploaded too.
- **Whose is a file that isn't in the upload list?** It might be anybody's, so only the front
  desk's notice names it. The members who share its bundle are told just how many such files it has.
- **Whose is a file that several members uploaded?** It's each one's, and each has to be told.
- **Who may claim a bundle?** Anyone, since a wrong claim only keeps files longer.
- **What's an edit?** A change of size or modification time, a file that has gone, a related file
  that has appeared, or a fresh upload. Contents aren't read, so a program that keeps both a file's
  size and its time goes unseen.
- **Which size and time count as returned, if the file was edited?** Both those that it went on
  notice with and those that it has as it returns, in holding or else at its own path. A file that
  was both edited and moved before then can't be recognized, so its idle period runs from the edit.
- **Is a file that's missing after a removal was cut short removed, or rescued?** Rescued, if a file
  that's in no bundle has its path, or its size and time, and then what's left returns to use. So an
  unrelated copy can keep a half-removed bundle. Otherwise the removal goes on.
- **Does a new version count if it's saved while `apply` runs?** Not once the drive has been
  scanned, just as a claim is then too late. Only the bundle's own files get a last look.
- **What if a held file's emptied folder is deleted or renamed?** That isn't an edit, and a new
  version in the renamed folder doesn't keep the file. If it returns, its folder is made again.
- **Whose is `name (returned).ext`?** The front desk's, until the upload list has that path.
- **Are Weiß and Weiss one member?** Yes, since names are compared without regard to case.
- **What if the clock runs ahead?** It's believed, since that can't be told from time passing.
- **What if bundles that return in one run knew a missing folder differently?** It lets in nobody
  whom any of them knew it to keep out, and keeps only the owner or the group that they agree on. If
  one of them doesn't know it, it's private. `apply` warns either way.
- **What if a folder that's made again had an access control list, or inherits one?** Its old mode
  could then let in somebody new, so rule 9 wins. If it had a POSIX list, it's open to its owner
  alone. If it only inherits one, the group and others get just the rights that they both had.
  `apply` warns if the mode differs. Other kinds, such as NFSv4's, Windows's or a Mac's, aren't
  seen.
- **What if a holding folder has the right owner, but members can write to it?** Only the owner is
  checked, so they could still plant files in a bundle's folder that was opened up by hand.
- **What if the upload list changes around the end of a member's keep, with no run in between?**
  Nothing says which came first. So the first `apply` after the last day still returns each bundle
  in which the list then gives that member a file, as `kept`. The alternative is only to send them a
  notice, which might have been delivered before the keep ended. A release has no such doubt, since
  it reads the list.
- **Does a keep count the files that the scan leaves alone?** No. So one on a folder that's skipped,
  or on a hidden name at the top of the drive, is accepted but "covers no file".

## Rules that must always hold
1. Nothing of mine is removed until I've had the full notice period and the full holding period,
   however seldom or often the command runs.
2. My time only starts once my notice is delivered, and days when I said I'd be away don't count.
3. If anyone claims or edits any file of a bundle, all of it stays or comes back, and its clock
   starts again from nothing.
4. My notice never lists another member's filenames, and theirs never lists mine.
5. Moving a file never loses it or overwrites another, even if the run is cut short.
6. A preview changes nothing, and shows what applying it would do.
7. A file that returned to use gets its whole idle period, even if it's renamed or moved on the
   drive. Once that period is over, it can go on notice like any other file.
8. No file enters or leaves a holding folder that belongs to anyone but the drive's owner or whoever
   runs the command.
9. A folder that's made again for my file lets in nobody whom the old one kept out, apart from
   whoever runs the command, even if the run is cut short.
10. While a keep is in force, no file that it covers, or that's grouped with one, goes on notice,
    enters holding or is removed.
11. After my keep ends, what it covered is removed only after a new notice and both full periods,
    however seldom the command runs.
12. When a delivery is accepted with a day, its clock runs from that day, and not from the day that
    I typed it in.
13. Recording a delivery never changes a clock that's already running.
14. My file never returns into a folder that's known to have become another member's.
15. A project comes back whole, and never mixed into another, even if a run is cut short.

## Other rules
- A bundle keeps the periods that were in force when it went on notice.
- The idle period is the one in force at each run, even for a file that returned under another. But
  a longer one doesn't revive a return whose period was already over at an `apply`.
- A change to the upload list takes effect at the next `apply` or `bounced`. If the list can't be
  read, `bounced` still stops the clocks, and says that its notice shouldn't be sent yet.
- A member's keep is matched with the open bundles whenever `apply`, `bounced`, `keep-member` or
  `release-member` reads the upload list. A bundle that it has covered returns to use even if the
  list changes again. Those last two commands refuse to run if the list can't be read, but `keep`
  and `release` don't need it.
- A bundle that has no covered file, but is grouped with one, returns as `edited`, since a related
  file has appeared.
- A link can't be kept, and nor can a path through one, or one with an empty name or `.` in it. For
  `keep`, a held file is one that the ledger has in holding, or that's found there.
- An office that has no drive yet takes the one that `keep` names, as it does with `apply`.
- A bundle moves on by at most one stage in a run, and `preview --on` shows just that one run.
- Names with no words of their own, such as 2023.pdf, 2024.pdf and Draft.txt, all count as versions
  of one name. A dot only begins an extension if a letter follows it, perhaps after digits.
- What marks a repository counts whether it's on the drive or in holding. `objects` may be empty,
  but a `.git`, `.hg` or `.svn` folder with no file in it marks nothing.
- Bundles whose files turn out to belong together, as when an earlier version split a package, all
  count as edited.
- An upload counts as use, even if the file's own time is old. A file or an upload that's dated in
  the future counts as in use until then.
- Paths in the upload list have to match in case, and a row for a folder doesn't cover its files.
- If the upload list gives someone a file of an open bundle that they haven't been told about, they
  get a new notice and both periods from its delivery, even if the bundle is in holding already.
- A new notice takes the place of one that's still in the outbox. If the old one had been sent,
  recording its delivery still counts for the bundles that it listed. But if either of the two
  bounces, a bundle that was waiting for both needs a third.
- `delivered --on` always accepts today, even if a clock that ran ahead dated the notice later. It
  refuses a day after today even if no bundle is waiting.
- If an older ledger has no `latest_day`, its notice counts as written when the last bundle that it
  listed went on notice, or when one that's waiting for it entered holding, if that's later.
- An absence may be recorded after the fact, and is made up for if the bundle is still there.
- Only regular files are bundled. Links, folders outside holding (even emptied ones), lost+found
  and hidden names at the top of the drive are left alone.
- A bundle that belongs in a skipped folder counts as edited, even if it's in holding. So does one
  with a file that's too deep, even if its folder has gone.
- A returning file stays in holding while its folder can't be entered. It's never removed, and each
  `apply` tries again and exits with 1.
- Whether a folder has changed hands is judged for each bundle, by the owner that it had when that
  bundle entered holding. A pipe, a socket or a device takes a folder's place as a file does.
- A project's name also counts as taken if a folder inside it has been replaced or has changed
  hands, or if its own has become a repository of another kind. Of projects inside one another, it's
  the outermost that goes to a new folder.
- Two returning bundles that have the same file of a project hold different projects, and each gets
  a folder of its own. A project stays in holding while any of its folders can't be entered.
- If a name is taken while a project is only partly back, or only partly held, the rest still joins
  it, and just the files whose names are taken go to a new folder. That's told by one file: the
  first to go back, or the last to be held. If it has changed or gone, the folder may be another
  project's. So the rest of a return goes to a new folder, as does the held part if a name is taken.
- Once `apply` has chosen `name (returned)` for a folder, a run that finishes its work uses that
  too. A name that another returning folder has is passed over.
- A folder that's made again without its old group loses its set-group-ID bit. It always keeps a
  sticky bit. If it's the runner's and its mode denies them something, as 0555 does, a run that's
  cut short may leave them their full rights.
- If a returning file's name has been taken, it comes back beside it, as `name (returned).ext`. The
  same goes for a file that a power cut left both in holding and in its own place. In a project,
  that second copy goes to a `(returned)` folder instead, and the rest stays together.
- A name that wouldn't fit in 255 bytes with its mark loses what comes just before the mark. It
  keeps its first character, even if its extension then has to be shortened.
- A file under `Lost property/B7/` that no held bundle accounts for goes back to the drive. So if
  the ledger is lost, everything returns and starts again, and so do the bundles' numbers. Notices
  are numbered on from the highest in the outbox, so only if the outbox no longer has that one can
  an old notice be mistaken for a new one.
- If a holding folder becomes somebody else's in the middle of a run, the bundles that need it stay
  as they are, and `apply` does the rest and exits with 1.
- A return that the ledger recorded without a size and time, as earlier versions did, spares only
  its path.
- Files only move within one file system. A bundle that can't be moved whole stays where it was, on
  notice, and `apply` does the rest and exits with 1.
- An office serves one drive, at one path. If the drive moves, change `drive` in ledger.json.
- Every command refuses to run while the clock is earlier than the day the ledger was last saved. A
  run dates its moves by the day that it began or ended, whichever is later.
