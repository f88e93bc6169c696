# Reviews

## 2027-01-08, at 0f31ee9
I ran the built program on a real disk, and let time pass by moving the ledger's dates back. I tried
the edges of `delivered --on`, replaced and bounced notices, awkward names (not UTF-8, 255 bytes,
paths of 25 KB), times before 1970 and after 9999, odd and cut-off upload lists and ledgers, links,
pipes, one drive inside another, real git repositories, 50 runs under a timed kill, 30 claims during
an `apply`, and up to 300,000 files. Nothing was removed early or lost, and no notice named another
member's file, outside the gaps below. I didn't try another user than root, access control lists, a
wrong clock, or a drive on several file systems.

### Bugs
1. **A returning checkout breaks the fresh clone that took its place.**
   - Input: `git clone REPO drive/site`, left until it's in holding. Its owner finds the folder
     empty, deletes it, and clones again to the same path. Then `apply`.
   - Right: the new clone still works. It's in use and was never on notice, and README.md says that
     a checkout is kept whole. Naming each file `(returned)` is as documented, but no owner would
     want this result.
   - Seen: the old files are mixed into the new .git, as in `refs/remotes/origin/HEAD (returned)`.
     `git pull` and `git gc` then fail with "fatal: bad object". `apply` only says that the names
     were taken, and only to the desk.
2. **A claimed bare repository comes back unusable, with no warning.**
   - Input: `git clone --bare REPO drive/site.git`, left until it's in holding. Somebody deletes the
     emptied site.git. Then `claim B1` and `apply`.
   - Right: it opens as it did before. README.md says that such a repository is kept whole, and to
     claim a bundle whose emptied folder was deleted. Rule 3 says that all of it comes back.
   - Seen: "B1 (21 files; the front desk): claimed" and exit 0, but `git -C drive/site.git log` says
     "not a git repository". Its folder refs, which had no files, is missing. `mkdir` mends it, and
     it's fine if site.git wasn't deleted.
3. **Moving a large bundle takes minutes.**
   - Input: a checkout with 300,000 small files in one folder, as a data set has, on ext4.
   - Right: seconds. Renaming the same files and syncing both folders takes 5 s.
   - Seen: 118 s to enter holding, and 141 s to return after a claim. 100,000 files in 5,000 bundles
     took 41 s to hold, and 25 s to remove. All that time the desk can't record a claim.
4. **The bounce of one notice cancels part of a later one.**
   - Input: `apply` writes N1 for Ann's B1, and a later `apply` writes N2 for B1 and B2. Both are
     sent. Then `bounced N1` and `delivered N2`, with or without `--on`.
   - Right: both clocks start, since N2 listed both and arrived. NOTES.md says that recording a
     replaced notice's delivery "still counts for the bundles that it listed".
   - Seen: "starts the clock for 1 bundle". B1 waits for N3, so Ann has to be told again. No file is
     at risk.

### For the owner to decide
I saw each of these. README.md or NOTES.md names the first group, but they could hurt a member.

- **A folder of the same name gets a private file.** Ann's ann/ (0700) is emptied by holding and
  deleted. Another member makes ann/ and saves tax2.pdf in it. With no claim, `apply` puts Ann's
  tax.pdf (0644) there, and doesn't warn. Likewise, a folder that was made private after its files
  were held, and then deleted, is made again as 0755.
- **Dropping a row can remove a file at once.** A held file of Ann's and Bob's waits because Bob is
  away. If his row goes, as when the list is cut off at the end of a line, the next `apply` removes
  it. The front desk gets no notice in his place, though NOTES.md says that it does.
- **A wrong but possible day is believed.** A slip of one month in `--on` sent a bundle to holding
  at once. For an older ledger's notice that followed a bounce in holding, a day 59 days before its
  writing was accepted, and the next `apply` removed the bundle.
- **A keep in the wrong office is confirmed.** `--office other keep drive a`, with any folder that
  exists, says "Kept a for good." The real office then removes a/x.
- **A lost ledger** drops every keep without a word. If the outbox was emptied too, Bob's old N1
  starts the clock for Ann's new N1, which she hasn't had.
- **A run that's under way doesn't stop.** A new version or a claim during `apply` is too late. An
  edit to one of 10,000 held files during their removal saved only the last 1,000.
- **Some use goes unseen,** and the held file is removed: a new version or a keep in its renamed
  folder, and an edit that keeps its size and time.
- **A moved file loses its owner,** so only the front desk is told when it next goes on notice.
- **Weiß and Weiss** get one notice, with both members' filenames.
- **If members can write to holding,** a file that they plant there is put in a private folder.

These aren't written down anywhere:

- **A claim reports files that don't come back.** If `Lost property` is renamed, `apply` lists the
  claimed bundle's files under "Return to use" and exits with 0, but they stay in the renamed
  folder. After the idle period they go on notice there, to the front desk alone.
- **Version words need a separator.** A fresh Report_v2.docx keeps Report.docx, but ReportFinal.docx
  doesn't, and nor does BudgetV2.xlsx keep Budget.xlsx.
- **The office's files can't be links to elsewhere,** such as uploads.csv to an export. The refusal
  tells the desk to edit package.stet.
- **`away` is refused while the upload list is damaged,** unlike `bounced` and `keep`.

## 2027-01-08, a second review, at e4a4dd5
The code is as it was above, so those findings stand, and I looked elsewhere. On the built program I
tried other layouts of repository and package, POSIX access control lists, an unmounted drive, a
drive that changes during the scan, a disk that can't rename without replacing (as NFS can't),
upload lists from spreadsheets, and odd command lines. I ran one `apply` that returns, holds and
removes 1,172 times, with a failure or a kill injected at a different system call each time. After
the next run, no file was ever lost, doubled or stranded. With 500,000 files and 1,000 members, a
desk command took 3 s and an `apply` that moved nothing took 10 s, or 23 s with 1,000 keeps. Another
user than root, a wrong clock and a drive on several file systems are still untried.

### Bugs
1. **A bare repository that's in use is destroyed, if its name doesn't end in .git.**
   - Input: `git init --bare drive/site`, with one old commit. Push to it today, `apply`, deliver
     the notices, and push again. Then `apply` after each period.
   - Right: "Nothing is abandoned", as for the same repository named site.git. README.md says that
     a bare repository is kept whole, and SPEC.md that an edit resets the whole bundle's clock.
   - Seen: HEAD, config and the old commit's objects go on notice as six bundles, which the push
     doesn't save. Once they're held, `git push` fails with "does not appear to be a git
     repository". Then they're removed for good.
   - Likewise, a checkout whose .git is a link is split: its doc/b went on notice although its src/a
     had just been edited.
2. **A Mac package that's in use loses its older files, if it's not one of a few kinds.**
   - Input: an old `Film.imovielibrary/Event/Original Media/clip.mov`, and
     `Film.imovielibrary/Event/CurrentVersion.imovieevent`, saved again before each `apply`.
   - Right: it's all kept, as the same files in Film.fcpbundle are. README.md says that "a Mac
     package such as a .app" is kept whole, and nothing tells a user which kinds count.
   - Seen: the footage goes on notice alone, is held, and is removed for good. Folders that end in
     .xcodeproj, .framework, .bundle, .graffle, .musiclibrary, .aplibrary, .lrdata and .vmwarevm are
     split too.
3. **A folder that's made again exposes what's saved in it afterward, with no warning.** In both
   cases its file is held, the emptied folder is deleted, and then come `claim B1` and `apply`.
   - Input: Ann's ann/ (0755) has only a default access control list, `u::rwx,g::-,o::-`, so that
     whatever she saves there is 0600.
   - Right: README.md says that a folder that had a POSIX list comes back open to its owner alone,
     with a warning.
   - Seen: it's 0755 with no list and no warning, and a new file there is 0644.
   - Input: the drive's top has a default list that gives a group `rwx`. Neither private/ nor Ann's
     private/ann/ (0755) has any list, and a file that's saved there under umask 077 is 0600.
   - Right: private/ann has no list, since it had none and its parent has none to hand down. At the
     least, `apply` says to "check who may use" it.
   - Seen: it has the top's list, and there's no warning. A file that's saved there under the same
     umask is 0664, so everybody can read it and the group can change it.
4. **A returning file's name is cut short if it has a dot but no extension.**
   - Input: a held `a/Dr. Smith interview transcript 2023`, and a new file at that path. Then
     `apply`.
   - Right: the whole name with "(returned)" added, as README.md says. It's far from 255 bytes.
   - Seen: `Dr (returned). Smith interview tra`. And `.env` comes back as ` (returned).env`, which
     begins with a space and is no longer hidden. The contents are safe.

### For the owner to decide
I saw each of these, and none is written down anywhere.

- **A checkout in use can lose the repository that it depends on.** An idle site/ entered holding
  although its `git worktree`, site-dev/, had just been edited, and git then failed there. A
  `git clone --shared` with a fresh commit lost its history the same way.
- **Correcting a member's name drops their absence.** After `away Ann`, change her rows to Ann Lee.
  Once her new notice is delivered, her clock runs while she's away, and nothing warns of it.
- **A row that matches no file is ignored without a word,** as with `b\y.txt`, `drive/c/z.txt` or a
  space before the path. Its member isn't told, and even yesterday's upload doesn't count as use.
- **A row outlives its file.** After Ann's Scan.pdf was removed, somebody else's Scan.pdf, with no
  row, was announced to Ann alone. The front desk wasn't asked to find its owner.
- **An `apply` on an empty mount point restarts every clock.** It lists each bundle as `edited` and
  exits with 0. When the drive is back, all that was held returns to use.
- **An `apply` as root takes the ledger from the desk.** A ledger.json that was the desk's, with
  mode 0660, becomes root's with 0600, which would keep the desk's account from recording a claim.
- **A file server's own folders go on notice** unless they're hidden and at the top: `#recycle`,
  `#snapshot`, `@eaDir`, `$RECYCLE.BIN` and `a/.snapshot` all did.
