#!/bin/sh
# Runs README.md's programs by its own commands, and compares what they print with what it shows.
# It also tests guarded.c when memory runs out, and that the warnings are there.
set -eu

rm -rf dist/readme
stet build --lib c crewshare.stet -o dist/readme/out
awk -v to=dist/readme -f test/readme.awk README.md
cd dist/readme

run_as_shown() {
  # The build above stands in for the release, which would repeat all the proofs and tests.
  grep -v '^stet release ' "$1.sh" | sh -e > "$1.printed"
  diff -u "$1.text" "$1.printed"
}

run_as_shown first
run_as_shown guarded

# Offices copy from several examples at once, so they all have to keep to the same way of calling.
if grep -E 'crewshare_(settle|explain|drop_[A-Za-z]+)\(' ./*.c ../../hosts/c/office.c |
  grep -v 'crewshare_TRY(&heap, '; then
  echo "An example makes a call without its heap, which could abort an office." >&2
  exit 1
fi

cc -O2 -Wall -Wextra -Werror -iquote out -iquote . ../../hosts/c/guarded_tests.c \
  out/libcrewshare.a -pthread -o out/guarded_tests
out/guarded_tests

# The library can't detect these mistakes, so a paragraph has to warn of each, with all these words.
warns() {
  paragraphs=$(cat ../../README.md)
  for words in "$@"; do
    paragraphs=$(printf '%s\n' "$paragraphs" | grep -F -- "$words") || {
      echo "README.md has no warning with the words: $*" >&2
      exit 1
    }
  done
}

warns '`side`' 'unset is common' '`recovery_percent`' 'never repaid' '10000'
warns 'logbook' 'whole record of this trip, and of no other' '`days` before you pay'
