#!/bin/sh
# Tries the built program, $PROGRAM, on real files. It runs in an empty folder.
set -eu
umask 022

# Runs the program, saves what it prints in the files out and err, and checks its exit code.
expect_exit() {
  expected=$1
  shift
  code=0
  "$PROGRAM" "$@" > out 2> err || code=$?
  [ "$code" = "$expected" ] || { echo "$*: exit code $code, not $expected: $(cat err)"; exit 1; }
}

from='From ann@example.com Mon Jan  6 09:00:00 2020'
printf '%s\nMessage-ID: <1>\n\nhello\n\n' "$from" > whole.mbox
printf '%s\nMessage-ID: <1>\n\nhel' "$from" > cut.mbox

expect_exit 1 cut.mbox --out first.mbox
grep -qF 'missing: the rest of part 1' out
ls -l first.mbox | grep -q '^-rw-------'

# A rebuilt archive can be one of the archives of a later run.
mkdir elsewhere
expect_exit 0 first.mbox whole.mbox -o "$PWD/elsewhere/second.mbox"
cmp whole.mbox elsewhere/second.mbox
[ "$(ls -A elsewhere)" = second.mbox ]

ln -s cut.mbox link.mbox
expect_exit 2 cut.mbox whole.mbox -o link.mbox
grep -qF 'already exists' err

# Archives are read twice, so a pipe is refused, and doesn't pass for an empty archive.
mkfifo pipe
expect_exit 2 pipe -o third.mbox
grep -qF 'has to be a regular file' err
expect_exit 2 elsewhere -o third.mbox
[ ! -e third.mbox ]

# Half a gigabyte of zeros isn't saved as mail. The file is sparse, so it takes no room.
cp cut.mbox zeroed.mbox
dd if=/dev/null of=zeroed.mbox bs=1000000 seek=500 2> /dev/null
expect_exit 0 zeroed.mbox whole.mbox -o fourth.mbox
grep -qxF 'reassemble: zeroed.mbox ends in zero bytes, which are left out' err
cmp whole.mbox fourth.mbox

# A readable result is replaced by a private one, and the old file's other name keeps it.
ln elsewhere/second.mbox kept.mbox
chmod 644 kept.mbox
expect_exit 1 cut.mbox -o elsewhere/second.mbox --replace
cmp first.mbox elsewhere/second.mbox
cmp whole.mbox kept.mbox
ls -l elsewhere/second.mbox | grep -q '^-rw-------'
ls -l kept.mbox | grep -q '^-rw-r--r--'
[ "$(ls -A elsewhere)" = second.mbox ]

# An archive is never replaced, however its name is spelled.
cp cut.mbox before.mbox
for name in cut.mbox "$PWD/cut.mbox" elsewhere/../cut.mbox link.mbox; do
  expect_exit 2 cut.mbox whole.mbox -o "$name" --replace
  grep -qF 'one of the archives' err
done

# Nor is anything that isn't a regular file, or a link to it.
ln -s elsewhere folder_link
ln -s /dev/null device_link
for name in elsewhere folder_link pipe device_link; do
  expect_exit 2 whole.mbox -o "$name" --replace
done
[ -d elsewhere ]
[ -L folder_link ]
[ -p pipe ]
[ -L device_link ]

# Any other link gives way, and what it led to is left alone.
ln -s nowhere.mbox dangling.mbox
for name in link.mbox dangling.mbox; do
  expect_exit 0 whole.mbox -o "$name" --replace
  [ ! -L "$name" ]
  cmp whole.mbox "$name"
done
cmp before.mbox cut.mbox
[ ! -e nowhere.mbox ]

# A killed run's draft is only read if the save wouldn't remove it. Nothing else is said about it.
draft=.fifth.mbox.0123456789abcdef.saving~
cp whole.mbox "elsewhere/$draft"
ln -s "elsewhere/$draft" draft_link
for name in "elsewhere/$draft" draft_link; do
  expect_exit 2 "$name" -o "$PWD/elsewhere/fifth.mbox"
  grep -qF 'rename it' err
  for other in fifth.mbox elsewhere/fifth; do
    expect_exit 0 "$name" -o "$other" --replace
    [ ! -s err ]
  done
done
cmp whole.mbox "elsewhere/$draft"

expect_exit 0 --help
grep -q '^  --replace ' out
