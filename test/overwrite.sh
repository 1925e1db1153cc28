#!/bin/sh
# However the play reaches $PROGRAM, and whatever the output calls its file, it's never saved over.
set -eu

example="$(dirname "$0")/../examples/nativity.txt"
cat "$example" > play.txt
ln -s play.txt link.txt
ln play.txt twin.txt

by_name() { "$PROGRAM" play.txt "$@"; }
by_link() { "$PROGRAM" link.txt "$@"; }
by_device() { "$PROGRAM" /dev/stdin "$@" < play.txt; }
by_redirect() { "$PROGRAM" - "$@" < play.txt; }
by_pipe() { cat play.txt | "$PROGRAM" - "$@"; }
by_filter() { grep -v '^fix' play.txt | "$PROGRAM" - "$@"; }
by_piped_device() { cat play.txt | "$PROGRAM" /dev/stdin "$@"; }

# Takes the exit code that's expected, and a command.
exits() {
  expected=$1
  shift
  code=0
  "$@" 2> errors || code=$?
  test "$code" = "$expected" || { echo "$*: exited with $code, not $expected"; exit 1; }
}

for route in by_name by_link by_device by_redirect by_pipe by_filter by_piped_device; do
  for out in play.txt ./play.txt "$PWD/play.txt" link.txt twin.txt; do
    exits 2 $route -o "$out"
    cmp "$example" "$out"
  done

  tr a b < play.txt > other.txt
  exits 2 $route -o other.txt
  tr a b < play.txt | cmp - other.txt

  # A file with no doors line is still replaced, even one of the play's size. The example exits
  # with 1, but only for its fixed assignments.
  if test $route = by_filter; then saved=0; else saved=1; fi
  tr o b < play.txt > other.txt
  exits $saved $route -o other.txt
  grep -q '^<svg ' other.txt

  # An output that's a pipe is only written to.
  $route -o /dev/stdout 2> errors | cmp - other.txt

  # So is one that the shell has opened, with or without something in it.
  exits $saved $route -o /dev/stdout > opened.txt
  exits $saved $route -o /dev/stdout >> opened.txt
  exits $saved $route -o /dev/fd/3 3> third.txt
  cat other.txt third.txt | cmp - opened.txt
done
