#!/bin/sh
# Takes real git repositories to holding and back with the built program, $PROGRAM, and asks git
# whether they still work. It runs in an empty folder.
set -eu
command -v git > /dev/null || { echo "skipped, since there's no git"; exit 0; }
export GIT_CONFIG_GLOBAL=/dev/null GIT_CONFIG_SYSTEM=/dev/null

commit() {
  echo "$2" > "$1/$2"
  git -C "$1" add .
  git -C "$1" -c user.name=Ann -c user.email=ann@example.com commit -qm "$2"
}

mkdir drive office
echo path,member,date > office/uploads.csv
git init -q -b main origin
commit origin first

# A local clone shares its objects' inodes with the original, and so with the next clone too.
git clone -q origin drive/site
commit drive/site unpushed
git clone -q --bare --no-hardlinks origin drive/idle.git
git clone -q --bare --no-hardlinks origin drive/pushed
commit origin second
find drive -type f -exec touch -t 202001011200 {} +
git -C origin push -q ../drive/pushed main

"$PROGRAM" apply drive > out
if grep -qF pushed/ out; then echo "a repository that's in use went on notice"; exit 1; fi
"$PROGRAM" delivered N1

# The program only goes by the real clock, so the ledger's dates are moved back instead.
sed -E 's/"[0-9]{4}-[0-9]{2}-[0-9]{2}"/"2021-01-01"/' office/ledger.json > aged
mv aged office/ledger.json
"$PROGRAM" apply drive > out
[ -z "$(find drive/site drive/idle.git -type f)" ]

rm -r drive/site drive/idle.git
git clone -q origin drive/site
find drive/site | sort > before
"$PROGRAM" claim idle.git/HEAD
"$PROGRAM" apply drive > out 2> warnings
grep -qF 'site (returned)' warnings
find drive/site | sort | cmp - before

git -C drive/site pull -q
for repository in site 'site (returned)' idle.git pushed; do git -C "drive/$repository" fsck; done
[ "$(git -C 'drive/site (returned)' log -1 --format=%s)" = unpushed ]
[ -z "$(git -C 'drive/site (returned)' status --porcelain)" ]
