#!/bin/sh
# Tests the output and exit codes of the built program, $PROGRAM. It runs in an empty folder.
set -eu

# Runs a command, saves what it prints in the files out and err, and checks its exit code.
expect_exit() {
  expected_code=$1
  shift
  code=0
  "$@" > out 2> err || code=$?
  if [ "$code" != "$expected_code" ]; then
    echo "$*: expected exit code $expected_code, but got $code: $(cat err)"
    exit 1
  fi
}

expect_text() {
  grep -qF -- "$2" "$1" || { echo "expected '$2' in $1, but got: $(cat "$1")"; exit 1; }
}

printf 'plant Pea\nleaves alternate\ndate 2027-03-01\nsoil: stem main\n' > notes
expect_exit 0 "$PROGRAM" notes
expect_text out Pea

mv out printed
expect_exit 0 "$PROGRAM" -o saved.svg < notes
cmp printed saved.svg
cat notes | "$PROGRAM" | cmp - saved.svg

expect_exit 2 "$PROGRAM" -o notes < notes
expect_text notes 'plant Pea'

# Looking for notes in the output mustn't get in the way of a stream.
"$PROGRAM" notes -o /dev/stdout | cmp - saved.svg
"$PROGRAM" notes -o /dev/null
mkfifo pipe
timeout 20 cat pipe > piped &
"$PROGRAM" notes -o pipe
wait
cmp piped saved.svg

ln -s /dev/stdout to-stdout
for stream in /dev/stdout /dev/fd/1 to-stdout /dev/stderr /dev/fd/2; do
  echo earlier > log
  "$PROGRAM" notes -o "$stream" >> log 2>&1
  echo earlier | cat - saved.svg | cmp - log
done

# Under its own name, or by a link, the file that a stream goes to would be replaced.
ln -s log to-log
for name in log to-log; do
  echo earlier > log
  expect_exit 2 sh -c '"$PROGRAM" notes -o "$0" >> log' "$name"
  expect_text err --out
  echo earlier | cmp - log
done

# Nor does --out add to notes through a stream.
cp notes kept
expect_exit 2 sh -c '"$PROGRAM" -o /dev/stdout < notes >> notes'
cmp notes kept
expect_exit 2 sh -c '"$PROGRAM" kept -o /dev/stdout >> notes'
expect_text err "--out names one of the notes' files"
cmp notes kept

expect_exit 2 "$PROGRAM" missing
expect_text err 'no such file or folder'

expect_exit 0 "$PROGRAM" --help
expect_text out usage
