#!/bin/sh
# Tests the output and exit codes of the built program, $PROGRAM. It runs in an empty folder.
set -eu

# Runs a command, saves what it prints in the files out and err, and checks its exit code.
expect_exit() {
  expected_code=$1
  shift
  code=0
  "$@" > out 2> err || code=$?
  if [ "$code" != "$expected_code" ]; then
    echo "$*: expected exit code $expected_code, but got $code: $(cat err)"
    exit 1
  fi
}

expect_text() {
  grep -qF -- "$2" "$1" || { echo "expected '$2' in $1, but got: $(cat "$1")"; exit 1; }
}

printf 'text: 読書\norder: 2 1\n' > in
expect_exit 0 "$PROGRAM" in
expect_text out '>レ<'
mv out printed
expect_exit 0 "$PROGRAM" in -o saved.svg
diff printed saved.svg

# The input is kept, whether it's named or redirected, and whatever name the output has for it.
cp in kept
ln -s in alias
for name in in alias; do
  expect_exit 2 "$PROGRAM" in -o "$name"
  expect_exit 2 "$PROGRAM" -o "$name" < in
  expect_text err 'would overwrite the input'
  diff in kept
done

"$PROGRAM" in >> in 2> err && { echo 'the picture was added to the input'; exit 1; }
diff in kept

expect_exit 0 "$PROGRAM" -o redirected.svg < in
diff printed redirected.svg
cat in | expect_exit 0 "$PROGRAM" /dev/stdin
diff printed out

printf 'text: 春夏秋冬\norder: 3 1 4 2\n' > crossing
expect_exit 1 "$PROGRAM" crossing -o refused.svg
expect_text err 'two returns would cross'
test ! -e refused.svg

expect_exit 2 "$PROGRAM" missing
expect_text err 'no such file or folder'

expect_exit 0 "$PROGRAM" --help
expect_text out usage
