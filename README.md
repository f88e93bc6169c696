# lost-property

This command clears abandoned files from a coworking space's shared drive. It groups related files
into bundles, writes one notice to each likely owner, and takes the bundles that nobody wants
through notice, holding and removal. The front desk can run it as often or as seldom as it likes,
and nothing is removed until its owners have had their full time to claim it.

## Try it

Run these lines from this folder. They build the program and try it on a small drive.

    stet build
    lost_property=$PWD/tmp/main
    cd "$(mktemp -d)"
    mkdir -p drive/talks office
    touch -t 202401151200 drive/talks/pitch.odp "drive/talks/pitch v2.pdf"
    printf 'path,member,date\ntalks/pitch.odp,Ann,2024-01-15\n' > office/uploads.csv

    $lost_property preview drive                  # shows what's due, and changes nothing
    $lost_property apply drive                    # does it, and writes the notices
    cat office/outbox/N2-for-ann.txt              # you send these, however you like
    $lost_property delivered N1
    $lost_property delivered N2
    $lost_property preview drive --on 2099-01-01  # by then, B1 would enter holding
    $lost_property claim B1
    $lost_property apply drive                    # B1 returns to use

The first preview prints this:

    Go on notice:
      B1 (2 files; the front desk, ann)
        talks/pitch v2.pdf
        talks/pitch.odp

## Everyday use

Run `apply`, send the notices in the outbox, and record each one with `delivered` once it has
arrived. When a member wants a bundle, `claim` it.

| Command | What it does |
|-|-|
| `preview DRIVE [--on DATE]` | Lists what's due today, or on a later day, and the keeps |
| `apply DRIVE` | Prints the same list, and carries it out |
| `delivered NOTICE [--on DATE]` | Starts the clock for what a notice listed, from today or that earlier day |
| `bounced NOTICE` | Takes a delivery back, and writes a new notice |
| `claim BUNDLE` | Returns a bundle to use, named as B1 or by the path of any of its files |
| `keep DRIVE PATH [--until DATE]` | Keeps a file, or all that's below a folder, for good or through that day |
| `keep-member MEMBER [--until DATE]` | Does the same for the files that the upload list gives a member |
| `release PATH`, `release-member MEMBER` | Ends that keep |
| `away MEMBER FROM UNTIL` | Stops a member's clocks on those days, both included |
| `back MEMBER` | Withdraws all of a member's absences after today |

A command exits with 0 on success, even with warnings, with 1 if something was refused or couldn't
be done, and with 2 for a wrong command line. After a failure or a crash, run it again.

### The office

The program's own files are in the folder ./office, or the one that `--office` names. It can't be on
the drive.

- You write **uploads.csv**, with a row for each upload and the columns `path` (from the top of the
  drive), `member` and `date` (as in 2027-01-08). If you correct it, run `apply` before you send
  what's in the outbox.
- You may write **policy.json** to set the periods. The default is
  `{"idle_days": 90, "notice_days": 14, "holding_days": 30}`.
- **outbox/** has the notices that are still to be delivered. There's at most one for each member,
  and one for the front desk, about the files that aren't in the upload list.
- **ledger.json** is the program's memory, and an earlier version's still opens. If it's lost, all
  that's held returns to use, and **every keep is gone** without a warning.

### A bundle's life

1. **Grouping.** Files in one folder belong together if their names differ only in extension,
   numbers or words like "copy" and "final", or if they were saved within an hour of each other.
   Everything in a [project](#projects) belongs together too.
2. **Notice.** Once all of its files have been idle for the idle period, its uploaders get notices.
3. **Holding.** Once each of them has had the notice period, it moves to a private folder in
   `Lost property`, on the drive.
4. **Removal.** Once each has had the holding period too, it's removed for good.

A period counts whole days in UTC, after the notice was delivered or the files were moved, and
leaves out the days when that member was away. A claim or an edit returns the whole bundle to use at
the next `apply`, and its idle period starts again.

### Keeps

A claim only lasts for one idle period, so use a keep for an archive, or for files that are read but
never edited. While it's in force, no file that it covers goes on notice, and nor does any that's
grouped with one. A bundle that has a covered file returns to use at the next `apply`.

Give a path from the top of the drive, even for a held file. A keep on a folder covers later
arrivals too, but doesn't follow a move, so a run warns of one that "covers no file". Once a keep
ends, its files may go on notice at once.

### Projects

Three kinds of folder are kept whole. **Other kinds need a keep,** or their older files can be
removed while they're in use.

- A checkout has `.git`, `.hg` or `.svn` directly inside, which may be a link.
- A bare repository has a file `HEAD` and a folder `objects` directly inside.
- A package has a name with one of these endings, in any mix of upper and lower case: .aplibrary,
  .app, .band, .bundle, .fcpbundle, .framework, .git, .graffle, .imovielibrary, .key, .logicx,
  .lrdata, .musiclibrary, .numbers, .pages, .photoslibrary, .rtfd, .scriv, .sparsebundle, .vmwarevm
  or .xcodeproj.

## When files return

A held file goes back to its own path, and gets its whole idle period even if it's then renamed or
moved. `apply` warns whenever it has to use another path.

- **If its name is taken,** it comes back as `name (returned).ext`, or else `name (returned 2).ext`
  and so on.
- **If its folder's place is taken,** by a file, a link or another member's folder, it comes back in
  a new folder beside that, such as `ann (returned)`. So does a whole project if any of its names is
  taken, as in `Talk (returned).key`.
- **If its folder has gone,** that's made again with the owner, group and mode that it had when the
  bundle entered holding, and so are a project's empty folders. Only root can give a folder to
  somebody else. If those three can't be set or aren't known, its mode lets in nobody new but
  whoever runs the command, and `apply` says to "check who may use" it.
- **Links are never held or made again.** A project's links, even a linked `.git`, are lost if its
  emptied folder is deleted, and stay behind if it returns to a new folder.

The upload list and keeps go by path, so neither follows a file that moves or returns elsewhere. The
front desk gets its next notice, unless you add the new path to the list.

## When a run complains

**A folder is skipped** if it can't be read, or if it's "too deep", with more than 100 names in its
path. So is the rest of a project that it's part of, and a bundle that belongs there returns to use.

**`preview` and `apply` refuse to run** if `Lost property`, or a bundle's folder in it, belongs to
neither whoever runs the command nor the owner of the drive's top folder. To get going again:

1. Move out whatever that folder's owner planted there, since `apply` would put it on the drive. The
   files that are really held are listed in ledger.json. Assume that the owner has read them.
2. If nothing is left in it, delete it. Otherwise, as root, give it to the user who runs the command
   and make it private, as in `chown desk FOLDER` and `chmod 700 FOLDER`. Don't use `-R`, or the
   held files would lose their owners.
3. Run `preview`, and check what it lists under "Return to use".

## Limits

**Some use goes unseen.**
- Contents aren't read, so an edit that keeps both a file's size and its time isn't noticed.
- Deleting or renaming a held file's emptied folder isn't an edit, and a new version in the renamed
  folder doesn't save the file. Claim it instead.
- A claim or a new version is too late once `apply` has scanned the drive.
- A worktree that's in use can lose its repository, since they're separate bundles.
- Version words need a separator, so Report_v2.docx saves Report.docx but ReportFinal.docx doesn't.
- A file server's own folders, such as `#recycle`, can go on notice. Only lost+found and hidden
  names at the top of the drive are left alone.

**The upload list is believed.**
- If you drop the row of a co-uploader who's away, the next `apply` can remove their held file. The
  front desk isn't told in their place.
- Correcting a member's name drops their absence. Case doesn't count, so Weiß and Weiss are one
  member.
- A row that matches no file is ignored without a warning. A row also outlives its file, so a later
  file at that path counts as that member's.

**Some slips aren't caught.**
- A clock that runs ahead, or a wrong but possible day in `delivered --on`, ends periods early.
- If N2 replaced N1, then after `bounced N1`, `delivered N2` skips a bundle that both listed. That
  waits for a new notice.
- A keep in the wrong office is confirmed, and protects nothing.
- A renamed `Lost property` or an empty mount point goes unnoticed. The bundles count as edited, and
  files in the renamed folder stay there.
- An `apply` as root takes ledger.json from the desk's account, which then can't record anything.

**Access isn't always protected.**
- Access control lists aren't restored. A remade folder that had a POSIX access list is open to its
  owner alone, with a warning. But a remade folder loses its default list, or gains the drive top's,
  with no warning, and other kinds of list aren't seen. Check such folders yourself.
- Only the owner of holding is checked, so members can plant files there if you let them write to
  it, or on a drive that reports no true owners, such as an exFAT disk.

**Some things don't work.**
- The office's files can't be links to elsewhere, and `away` needs an upload list that can be read.
- A very large bundle takes minutes to move, and other commands wait for it.
- If somebody adds a folder with a file in it beside a held project, as in `Lost property/B1/other`,
  `apply` can crash with exit code 101 until that file is moved out.

## What's proved, and what's only tested

The compiler proves the rules below for whatever the ledger holds. The *plan* is the list that
`preview` and `apply` print, and a bundle's *owners* are its uploaders, with the front desk for a
file that has none.

The proofs believe the clock and whatever was read. So reading the command line, the office and the
drive is only tested, as are writing the ledger as text, matching paths, and finding which files
belong together. It's also only tested that `apply` saves and carries out all of the plan that
`preview` shows, that no command takes today to be later than the clock says (which is proved for a
removal), and that each command prints, accepts and refuses what it should.

**Removal.** It's proved that a bundle is removed only from holding, and only if it's neither
claimed nor kept. Each owner in that run's upload list has had both full periods since their notice
was delivered, and the holding period since the move. Their days away don't count, and none is away
that day. A removal deletes only the bundle's own files, and each one's size and time are checked
just before it goes. The compiler also checks that nothing else deletes a file on the drive, that a
move never overwrites one, and that a preview writes nothing.

**Deliveries and absences.** It's proved that `delivered` starts just the clocks that were waiting
for that notice, from the given day or else today, and changes none that's running. No clock starts
in the future, or on a past day that's before the ledger's day for the notice's writing. Nothing
else is backdated, no clock runs from a notice that bounced, and a day away that has come is never
withdrawn. It's only tested that no other command records a delivery, that only `back` withdraws
days that are still to come, and that an older ledger's notices get the right day.

**Claims, edits and keeps.** It's proved that a claim or a keep, like a delivery, a bounce or an
absence, is only confirmed once it's saved, and that no command but `apply` drops a claim. The plan
returns a bundle and forgets its clocks if it's claimed, if a keep has covered one of its files, or
if one has gone, changed or been uploaded again, unless it went after its removal had begun. No file
under a keep that's in force goes on notice, enters holding or is removed. It's only tested that a
related file or a rescued one is noticed, that an untouched bundle is left alone, that files grouped
with a kept one are spared, and that a release is saved.

**The idle period.** It's proved that no plan puts a file on notice if it was saved, uploaded or
returned within the idle period. A return is remembered for that long, by path and by size and time.
Once the period is over for a group of files that are in no bundle and under no keep, they go on
notice. It's only tested that the desk's commands leave that record alone, and that a file which is
edited during a run is remembered by its new size and time.

**Notices.** It's proved that the filenames gathered for a notice are all its reader's own, by the
upload list that `apply` or `bounced` last read, and include all that they have yet to be told
about. Making the text and the file's name from those is only tested, as are giving each reader a
number of their own and leaving just the right notices in the outbox.

**Moves and returns.** It's proved that files enter and leave holding only through folders that were
found to belong to the drive's owner or whoever runs the command. It's also proved that the mode
that's chosen for a remade folder gives nobody but a new owner a right that the old one denied them
when the bundle entered holding. As each file returns, the folders that are looked at on its way are
checked not to have changed hands. The rest is only tested: that every folder is looked at, that
rights are remembered and set, that holding is private, that each file reaches the right place, that
a project comes back whole and unmixed, and that a run which is cut short loses nothing and lets
nobody in.

The tests compare generated histories with a day-by-day model, which has no projects. Others run two
commands at once, change the drive and the clock at each point of a run, and try kills, power cuts
and a failing disk. Running as anybody but root is only tested on a simulated disk.

## Working on it

`stet prove --thorough` and `stet test --thorough --scripts` have to pass. Start reading at `apply`
in src/runs.stet. It asks src/review.stet what's due, and has src/advances.stet hold and remove
bundles and src/homecoming.stet return them. The other commands are in src/desk.stet.
[NOTES.md](NOTES.md) has the rules that must always hold, and the finer ones that this page leaves
out.
