# lost-property

Clears abandoned files from a coworking space's shared drive. It groups related files into bundles,
writes one notice to each likely owner, and takes the bundles that nobody wants through notice,
holding and removal. Run it as often or as seldom as you like.

## Try it

Build it with `stet build`, which writes tmp/main. Then, from this folder:

    lost_property=$PWD/tmp/main
    cd "$(mktemp -d)"
    mkdir -p drive/talks office
    touch -t 202401151200 drive/talks/pitch.odp "drive/talks/pitch v2.pdf"
    printf 'path,member,date\ntalks/pitch.odp,Ann,2024-01-15\n' > office/uploads.csv

    $lost_property preview drive                  # what's due, with nothing changed
    $lost_property apply drive                    # does it, and writes the notices
    cat office/outbox/N2-for-ann.txt              # send these however you like
    $lost_property delivered N1
    $lost_property delivered N2
    $lost_property preview drive --on 2099-01-01  # by then, B1 would enter holding
    $lost_property claim B1
    $lost_property apply drive                    # B1 returns to use

| Command | What it does |
|-|-|
| `preview DRIVE [--on DATE]` | Lists the bundles that return to use, go on notice, enter holding, are removed or wait |
| `apply DRIVE` | Prints the same list, and carries it out |
| `delivered NOTICE` | Starts the clock, from today, for what a notice such as N2 listed |
| `bounced NOTICE` | Takes that back, and writes a new notice |
| `claim BUNDLE` | Keeps a bundle, named as B1 or by the path of any of its files |
| `away MEMBER FROM UNTIL` | Stops a member's clocks on those days, both included |
| `back MEMBER` | Withdraws all of a member's absences after today |

It exits with 0 on success, 1 if something was refused or couldn't be done, and 2 for a wrong
command line. After a failure or a crash, just run it again.

## The office

The office is the folder ./office, or the one that `--office` names. It can't be on the drive.

- **uploads.csv** is yours. It has the columns `path` (from the top of the drive), `member` and
  `date` (as in 2027-01-08), with a row for each upload.
- **policy.json** is yours, and optional. The default is
  `{"idle_days": 90, "notice_days": 14, "holding_days": 30}`.
- **outbox/** has the notices that are still to be delivered: at most one for each member, and one
  for the front desk, about the files that aren't in the upload list.
- **ledger.json** is the program's memory.

## A bundle's life

1. **Grouping.** Files in one folder belong together if their names differ only in extension,
   numbers or words like "copy" and "final", or if they were saved within an hour of each other. A
   git, Mercurial or Subversion checkout, or a Mac package such as a .app, is kept whole.
2. **Notice.** Once all of its files have been idle for the idle period, its uploaders get notices.
3. **Holding.** Once each of them has had the notice period, it moves to `Lost property` on the
   drive. That folder is made private to the user who runs the command.
4. **Removal.** Once each has had the holding period too, it's removed for good.

A period counts whole days in UTC, after the notice was delivered or the files were moved, and
leaves out the days when that member was away. A claim or an edit returns the whole bundle to use at
the next `apply`, and its idle period starts again.

Once a file returns to use, for any reason, every file with the same size and modification time
counts as having returned on that day, whatever its name or folder. So it can be renamed, moved or
copied with its time, and that neither cuts its idle period short nor starts it again. A file at the
path that returned is spared too, whatever its size and time. These returns have no effect on
a bundle that's already on notice or in holding.

Owners don't follow a move, since the upload list goes by path. When a moved file goes on notice,
the front desk gets the notice, unless the list has the new path.

## What's proved, and what's tested

Proved, for whatever the ledger holds:
- A bundle is removed only if it's in holding and unclaimed, everyone with a share in it has had
  both full periods since their notice was delivered and the full holding period since it was moved,
  not counting their days away, and none of them is away that day.
- The rule that judges a bundle says to hold or remove it exactly when that's due, and to return it
  exactly when it's claimed or was found edited.
- When a plan returns a bundle to use, it records the sizes and times that its files went on notice
  with. Until the idle period is over, no plan forgets a recorded size and time, or puts a file that
  has them on notice, whatever its path.
- When a bundle is divided into shares, a member's has exactly the files that were found under their
  name in the upload list, and the front desk's only those under nobody's. The filenames gathered
  for a notice all come from its recipient's own shares.

Checked by the compiler: a preview writes nothing, and the drive's files are only ever moved
without overwriting, or removed by the one function that the first proof covers.

Checked on every removal: the bundle's files are all in holding, with the sizes and times that they
had when it went on notice.

Only tested: grouping, noticing edits, reading the upload list, recording dates and shares in the
ledger and saving it, the text of notices and previews, and putting files back. So is the rest of
restarting the idle period: sparing a path, recording an edited file's new size and time, a file in
holding that's in no bundle or a bundle that's edited during a run, and ending the period on time.
The tests compare generated histories with a day-by-day model, move and copy files that have
returned, run two commands at once, and try kills, power cuts and a failing disk during a run.
