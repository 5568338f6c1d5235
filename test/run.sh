#!/bin/sh
# Tries the built program, $PROGRAM, on real files. It runs in an empty folder.
set -eu
umask 022

# Runs the program, saves what it prints in the files out and err, and checks its exit code.
expect_exit() {
  expected=$1
  shift
  code=0
  "$PROGRAM" "$@" > out 2> err || code=$?
  [ "$code" = "$expected" ] || { echo "$*: exit code $code, not $expected: $(cat err)"; exit 1; }
}

from='From ann@example.com Mon Jan  6 09:00:00 2020'
printf '%s\nMessage-ID: <1>\n\nhello\n\n' "$from" > whole.mbox
printf '%s\nMessage-ID: <1>\n\nhel' "$from" > cut.mbox

expect_exit 1 cut.mbox --out first.mbox
grep -qF 'missing: the rest of part 1' out
ls -l first.mbox | grep -q '^-rw-------'

# A rebuilt archive can be one of the archives of a later run.
mkdir elsewhere
expect_exit 0 first.mbox whole.mbox -o "$PWD/elsewhere/second.mbox"
cmp whole.mbox elsewhere/second.mbox
[ "$(ls -A elsewhere)" = second.mbox ]

ln -s cut.mbox link.mbox
expect_exit 2 cut.mbox whole.mbox -o link.mbox
grep -qF 'already exists' err

# Archives are read twice, so a pipe is refused, and doesn't pass for an empty archive.
mkfifo pipe
expect_exit 2 pipe -o third.mbox
grep -qF 'has to be a regular file' err
expect_exit 2 elsewhere -o third.mbox
[ ! -e third.mbox ]

# Half a gigabyte of zeros isn't saved as mail. The file is sparse, so it takes no room.
cp cut.mbox zeroed.mbox
dd if=/dev/null of=zeroed.mbox bs=1000000 seek=500 2> /dev/null
expect_exit 0 zeroed.mbox whole.mbox -o fourth.mbox
grep -qxF 'reassemble: zeroed.mbox ends in zero bytes, which are left out' err
cmp whole.mbox fourth.mbox
