#!/bin/sh
# Builds the library for C, and runs the C programs that call it. It runs in the package's folder.
set -eu

stet build --lib c crewshare.stet -o dist/c

compile() {
  cc -O2 -Wall -Wextra -Werror -iquote dist/c "hosts/c/$1.c" dist/c/libcrewshare.a -pthread -o "dist/$1"
}

compile office
dist/office > dist/office.txt
diff -u hosts/c/office.expected dist/office.txt

compile tests
dist/tests
