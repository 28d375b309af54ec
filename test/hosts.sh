#!/bin/sh
# Builds the library for C, and runs the C programs that call it. It runs in the package's folder.
set -eu

stet build --lib c crewshare.stet -o dist/c

# If an argument's type rules out a value that C can pass, the call aborts before the library can
# refuse it. The header notes each call that tests its arguments in that way.
if grep 'settle may stop: tests' dist/c/crewshare.h; then
  echo "A mistake in the office's figures could abort crewshare_settle." >&2
  exit 1
fi

awk -f test/units.awk dist/c/crewshare.h >&2

# The header has to give full recovery as the number that C writes.
if ! grep -B2 ' recovery_percent;' dist/c/crewshare.h | grep -qw 10000; then
  echo "The header doesn't say that full recovery is 10000." >&2
  exit 1
fi

compile() {
  cc -O2 -Wall -Wextra -Werror -iquote dist/c "hosts/c/$1.c" dist/c/libcrewshare.a -pthread -o "dist/$1"
}

compile office
dist/office > dist/office.txt
diff -u hosts/c/office.expected dist/office.txt

compile tests
dist/tests
