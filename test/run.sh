#!/bin/sh
# Tries the built program, $PROGRAM, on a real disk. It runs in an empty folder.
set -eu

mkdir -p drive/talks office
echo slides > drive/talks/pitch.odp
touch -t 202001011200 drive/talks/pitch.odp
printf 'path,member,date\ntalks/pitch.odp,Ann,2020-01-01\n' > office/uploads.csv

"$PROGRAM" preview drive | grep -qF 'B1 (1 file; ann)'
