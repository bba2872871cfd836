#!/bin/sh
# However a list reaches the program, and whatever --out calls its file, it isn't saved over.
set -eu

printf 'A: a c* b d*\nB: c a* d b*\n' > original
cp original list
ln -s list soft
ln list hard

by_name() { "$PROGRAM" list "$@"; }
by_link() { "$PROGRAM" soft "$@"; }
by_redirect() { "$PROGRAM" "$@" < list; }
by_dash() { "$PROGRAM" - "$@" < list; }
by_device() { "$PROGRAM" /dev/stdin "$@" < list; }
by_pipe() { cat list | "$PROGRAM" "$@"; }

by_name > picture
for way in by_name by_link by_redirect by_dash by_device by_pipe; do
  for out in list ./list soft hard; do
    code=0
    $way -o "$out" 2> err || code=$?
    cmp -s "$out" original || { echo "$way -o $out: the list is lost"; exit 1; }
    [ "$code" = 2 ] || { echo "$way -o $out: expected exit code 2, but got $code"; exit 1; }
  done

  # Any other file is replaced, even one of the list's size, and a stream is written.
  tr a-z A-Z < original > other
  $way -o other
  cmp other picture
  $way -o /dev/stdout | cmp - picture
done
