#!/bin/sh
# Tests the output and exit codes of the built program, $PROGRAM. It runs in an empty folder.
set -eu

# Runs a command, saves what it prints in the files out and err, and checks its exit code.
expect_exit() {
  expected_code=$1
  shift
  code=0
  "$@" > out 2> err || code=$?
  if [ "$code" != "$expected_code" ]; then
    echo "$*: expected exit code $expected_code, but got $code: $(cat err)"
    exit 1
  fi
}

expect_text() {
  grep -qF -- "$2" "$1" || { echo "expected '$2' in $1, but got: $(cat "$1")"; exit 1; }
}

mkdir manual
printf 'Sign in to the master branch.\nMaster Card is a WHITELIST entry.\n' > manual/a.md
printf 'sign in\tlog on\nmaster\tmain\nwhitelist\tallow list\n' > pairs
printf 'Master Card\n' > keep

expect_exit 0 "$PROGRAM" manual/a.md -g pairs -p keep -o new
printf 'Log on to the main branch.\nMaster Card is a ALLOW LIST entry.\n' | diff - new/manual/a.md
printf '1\tsign in\tlog on\n1\tmaster\tmain\n1\twhitelist\tallow list\n' | diff - out

# A path from the root, or from above, still ends up inside the output folder.
expect_exit 0 "$PROGRAM" "$PWD/manual/a.md" manual/../manual/a.md -g pairs -p keep -o far
cmp new/manual/a.md "far$PWD/manual/a.md"
cmp new/manual/a.md far/manual/a.md

# A link in the output folder can't make it write over an input.
mkdir -p linked/manual
ln -s ../../manual/a.md linked/manual/a.md
expect_exit 1 "$PROGRAM" manual/a.md -g pairs -o linked
expect_text manual/a.md 'Sign in'

# A pipe and an empty file are read whole, and a folder isn't read at all.
mkfifo pipe
: > empty
cat manual/a.md > pipe &
expect_exit 1 "$PROGRAM" pipe empty manual -g pairs -p keep -o odd
wait
cmp new/manual/a.md odd/pipe
cmp empty odd/empty
printf '1\tsign in\tlog on\n1\tmaster\tmain\n1\twhitelist\tallow list\n' | diff - out
[ "$(ls -A odd | tr '\n' ' ')" = 'empty pipe ' ]

# A file with no white space has nowhere to be cut.
yes master | head -n 200000 | tr '\n' , > line
expect_exit 0 "$PROGRAM" line -g pairs -o odd
yes main | head -n 200000 | tr '\n' , | cmp - odd/line

# Thousands of small pages, which all the cores create and write at once.
for part in $(seq 30); do
  mkdir -p pages/$part wanted/pages/$part
  for page in $(seq 100); do
    echo "Master $part.$page" > pages/$part/$page.md
    echo "Main $part.$page" > wanted/pages/$part/$page.md
  done
done
expect_exit 0 "$PROGRAM" pages/*/*.md -g pairs -o many
diff -r wanted many
printf '0\tsign in\tlog on\n3000\tmaster\tmain\n0\twhitelist\tallow list\n' | diff - out

expect_exit 1 "$PROGRAM" missing -g pairs -o new
expect_text err 'no such file or folder'

expect_exit 0 "$PROGRAM" --help
expect_text out usage
