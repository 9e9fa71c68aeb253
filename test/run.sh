#!/bin/sh
# Tries the built program, $PROGRAM, on what a simulated disk can't show.
set -eu

expect_exit() {
  expected_code=$1
  shift
  code=0
  "$PROGRAM" "$@" > stdout 2> stderr || code=$?
  if [ "$code" != "$expected_code" ]; then
    echo "$*: expected exit code $expected_code, but got $code: $(cat stderr)"
    exit 1
  fi
}

expect_text() {
  grep -qF -- "$2" "$1" || { echo "expected '$2' in $1, but got: $(cat "$1")"; exit 1; }
}

# A track that fits is copied byte for byte, even through a link, or with a name that isn't UTF-8.
odd_name=$(printf 'caf\351 au lait.raw')
head -c 400000 /dev/urandom > "$odd_name"
ln -s "$odd_name" link.raw
expect_exit 0 --from 16 --bits 16 --out same/ "$odd_name" link.raw
cmp "$odd_name" "same/$odd_name"
cmp "$odd_name" same/link.raw

# A fade may reach its track by a whole path or through a link, but a copy is another file.
ln -s . here
mkdir copies
cp link.raw copies/link.raw
expect_exit 0 --from 16 --bits 16 --out faded link.raw \
  --fade-in "$PWD/link.raw" 1s --fade-out here/link.raw 1s
expect_text stdout dithered
expect_exit 2 --from 16 --bits 16 --out unfaded link.raw --fade-in copies/link.raw 1s
expect_text stderr "copies/link.raw: it has a fade, but isn't one of the tracks"

# A pipe is refused at once, although nobody is writing to it.
mkfifo pipe.raw
expect_exit 2 --from 16 --bits 8 --out piped pipe.raw
expect_text stderr 'pipe.raw: a track has to be an ordinary file'
[ ! -e piped ]

# A report that can't be written has an exit code of its own, since the album is still there.
code=0
"$PROGRAM" --from 16 --bits 8 --out unreported link.raw > /dev/full 2> stderr || code=$?
[ "$code" = 3 ]
expect_text stderr 'the album was saved, but its report was lost'
[ "$(wc -c < unreported/link.raw)" = 200000 ]

expect_exit 0 --help
expect_text stdout usage
expect_text stdout "each track's seed is the sum of the absolute values of its samples"
