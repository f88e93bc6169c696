#!/bin/sh
# Takes the built program, $PROGRAM, through every stage on a real disk, with awkward names and a
# large bundle. It runs in an empty folder.
set -eu

# The program only goes by the real clock, so the ledger's dates are moved back instead.
let_years_pass() {
  sed -E 's/"[0-9]{4}-[0-9]{2}-[0-9]{2}"/"2021-01-01"/' office/ledger.json > aged
  mv aged office/ledger.json
}

expect_files() {
  found=$(find "$2" -type f -printf . | wc -c)
  [ "$found" -eq "$1" ] || { echo "expected $1 files in $2, but found $found"; exit 1; }
}

mkdir -p drive/talks drive/site/.git office
echo slides > drive/talks/pitch.odp
echo odd > "drive/talks/$(printf 'two\nlines \377\033[2J')"
(cd drive/site/.git && seq 5000 | xargs touch)
find drive -type f -exec touch -t 202001011200 {} +
echo fresh > drive/rota.txt
ln -s ../office drive/shortcut
if [ "$(id -u)" -eq 0 ]; then chown 1001:2001 drive/talks; fi
chmod 2750 drive/talks
cp -a drive/talks talks-before
printf 'path,member,date\ntalks/pitch.odp,Ann,2020-01-01\n' > office/uploads.csv

"$PROGRAM" preview drive > foretold
grep -qF 'B1 (5,000 files; the front desk)' foretold
grep -qF 'B2 (2 files; ann, the front desk)' foretold
expect_files 1 office

"$PROGRAM" apply drive > out
grep -qF 'talks/pitch.odp' office/outbox/N2-for-ann.txt
if grep -qF lines office/outbox/N2-for-ann.txt; then echo "Ann was shown too much"; exit 1; fi
"$PROGRAM" delivered N2

# The notice about the large bundle is typed in years late, but can't be older than it is.
let_years_pass
if "$PROGRAM" delivered N1 --on 2020-12-31; then echo "a clock started too early"; exit 1; fi
"$PROGRAM" delivered N1 --on 2021-01-01
"$PROGRAM" apply drive > out
"$PROGRAM" apply drive > out
expect_files 5002 'drive/Lost property'

let_years_pass
rmdir drive/talks
"$PROGRAM" claim talks/pitch.odp
"$PROGRAM" apply drive > out
diff -r talks-before drive/talks
[ "$(stat -c '%u %g %a' drive/talks)" = "$(stat -c '%u %g %a' talks-before)" ]
expect_files 3 drive
[ -L drive/shortcut ]
[ -z "$(ls -A 'drive/Lost property')" ]

# A runaway folder doesn't stall the run.
mkdir -p "drive/$(printf 'd/%.0s' $(seq 2400))"
timeout 30 "$PROGRAM" apply drive > out 2> warnings
grep -qF 'too deep' warnings
rm -r drive/d

# More read-only folders come back than the program may have open at once.
for n in $(seq 300); do mkdir -p "drive/old.app/$n/x" && : > "drive/old.app/$n/x/file"; done
find drive/old.app -type f -exec touch -t 202001011300 {} +
chmod 555 drive/old.app/*
"$PROGRAM" apply drive > out
for notice in office/outbox/*; do "$PROGRAM" delivered "$(basename "${notice%%-*}")"; done
let_years_pass
"$PROGRAM" apply drive > out
expect_files 0 drive/old.app
chmod 755 drive/old.app/*
rm -r drive/old.app
"$PROGRAM" claim old.app/1/x/file
(ulimit -n 200 && "$PROGRAM" apply drive > out)
expect_files 300 drive/old.app
[ "$(stat -c %a drive/old.app/* | sort -u)" = 555 ]
chmod 755 drive/old.app/*

# A keep that's released before the next run still brings a large bundle back. The disk spells its
# folder's accent as two characters.
archive=$(printf 'cafe\314\201.app')
typed=$(printf 'caf\303\251.app')
mkdir "drive/$archive"
(cd "drive/$archive" && seq 2000 | xargs touch -t 202001011400)
"$PROGRAM" keep drive "$typed/"
"$PROGRAM" apply drive > out
grep -qxF "  $typed (2,000 files): for good" out
if grep -qF "Go on notice" out; then echo "a kept package went on notice"; exit 1; fi
"$PROGRAM" release "$typed"
"$PROGRAM" apply drive > out
for notice in office/outbox/*; do "$PROGRAM" delivered "$(basename "${notice%%-*}")"; done
let_years_pass
"$PROGRAM" apply drive > out
rmdir "drive/$archive"
let_years_pass
"$PROGRAM" keep drive "$typed/7"
"$PROGRAM" release "$typed/7"
"$PROGRAM" apply drive > out
grep -qF '(2,000 files; the front desk): kept' out
expect_files 2000 "drive/$archive"
