#!/bin/sh
# Tests the output and exit codes of the built program, $PROGRAM. It runs in an empty folder.
set -eu

# Checks the exit code of a command on the index, and all that it prints.
expect() {
  expected="$2 (exit code $1)"
  shift 2
  code=0
  printed=$("$PROGRAM" art "$@" 2>&1) || code=$?
  actual="$(echo $printed) (exit code $code)"
  [ "$actual" = "$expected" ] || { echo "$*: expected $expected, but got $actual"; exit 1; }
}

printf '30 cat ink\n10 dog ink\n' > pictures
expect 2 'pictag: art has no index' search cat
expect 0 '' init
expect 0 'added 2 pictures' add pictures
echo '20 cat oil' | expect 0 'added 1 picture' add
expect 1 'pictag: picture 30 is already in the index' add pictures
expect 0 '20 30' search cat
expect 0 '10' search ink --without cat
expect 0 '' hide 30
expect 0 '20' search cat
