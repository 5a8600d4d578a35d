#!/bin/sh
# Tests the output and exit codes of the built program, $PROGRAM. It runs in an empty folder.
set -eu

# Runs a command, saves what it prints in the files out and err, and checks its exit code.
expect_exit() {
  expected_code=$1
  shift
  code=0
  "$@" > out 2> err || code=$?
  if [ "$code" != "$expected_code" ]; then
    echo "$*: expected exit code $expected_code, but got $code: $(cat err)"
    exit 1
  fi
}

expect_text() {
  grep -qF -- "$2" "$1" || { echo "expected '$2' in $1, but got: $(cat "$1")"; exit 1; }
}

printf 'text: 読書\norder: 2 1\n' > in
expect_exit 0 "$PROGRAM" in
expect_text out '>レ<'
mv out printed
expect_exit 0 "$PROGRAM" in -o saved.svg
diff printed saved.svg

# The input is kept, however it's given, and however the picture is sent to it.
{ echo '# A comment.'; cat in; } > kept
cp kept lesson
ln -s lesson soft
ln lesson hard
after_a_line() { read -r _ && "$@"; }
failed=
for reading in \
  '"$PROGRAM" lesson' '"$PROGRAM" soft' '"$PROGRAM" < lesson' '"$PROGRAM" - < lesson' \
  '"$PROGRAM" /dev/stdin < lesson' '"$PROGRAM" 0<> lesson' 'after_a_line "$PROGRAM" < lesson'
do
  for writing in \
    '-o lesson' '-o soft' '-o hard' '>> lesson' '1<> hard' '-o - >> soft' '-o /dev/stdout >> lesson'
  do
    code=0
    eval "$reading $writing" 2> err || code=$?
    if [ "$code" != 2 ] || ! grep -q 'would overwrite the input' err || ! cmp -s lesson kept; then
      echo "not refused: $reading $writing"
      failed=yes
      cp kept lesson
      ln -f lesson hard
    fi
  done

  # Any other file may have the picture.
  for writing in '-o other' '> other' '-o other >> lesson'; do
    rm -f other
    eval "$reading $writing"
    diff printed other
  done
done

test -z "$failed"

# A device that's both the input and the output, as a terminal is, isn't a file to be kept.
code=0
"$PROGRAM" < /dev/null > /dev/null 2> err || code=$?
test "$code" = 1
expect_text err "there's no text:"

cat in | expect_exit 0 "$PROGRAM" /dev/stdin
diff printed out

printf 'text: 春夏秋冬\norder: 3 1 4 2\n' > crossing
expect_exit 1 "$PROGRAM" crossing -o refused.svg
expect_text err 'two returns would cross'
test ! -e refused.svg

expect_exit 2 "$PROGRAM" missing
expect_text err 'no such file or folder'

expect_exit 0 "$PROGRAM" --help
expect_text out usage

# Checks an example's pictures byte for byte, in both editions and at three heights. After a change
# that's meant to alter them, look at the new pictures, and then put in their checksum.
expect_pictures() {
  for edition in beginner marks; do
    for height in 1 3 10; do
      "$PROGRAM" "$(dirname "$0")/../examples/$1" --edition $edition --height $height
    done
  done | cksum > out
  expect_text out "$2"
}

expect_pictures sayings.txt '759736910 94930'
expect_pictures kana.txt '3158891155 63357'
