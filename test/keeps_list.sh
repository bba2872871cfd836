#!/bin/sh
# However a list reaches the program, and whatever --out calls its file, it isn't saved over. Any
# refusal gives the true reason.
set -eu
. "$(dirname "$0")/helpers.sh"

printf '# Hopf link\nA: a c* b d*\nB: c a* d b*\n' > original
cp original list
ln -s list soft
ln list hard
ln -s /dev/stdin input
ln -s input farther
mkfifo fifo

by_name() { "$PROGRAM" list "$@"; }
by_link() { "$PROGRAM" soft "$@"; }
by_hard_link() { "$PROGRAM" hard "$@"; }
by_name_and_redirect() { "$PROGRAM" list "$@" < list; }
by_name_with_copy_on_input() { "$PROGRAM" list "$@" < twin; }

by_redirect() { "$PROGRAM" "$@" < list; }
by_dash() { "$PROGRAM" - "$@" < list; }
by_device() { "$PROGRAM" /dev/stdin "$@" < list; }
by_descriptor() { "$PROGRAM" /dev/fd/0 "$@" < list; }
by_links_to_device() { "$PROGRAM" farther "$@" < list; }
by_two_way_redirect() { "$PROGRAM" /dev/stdin "$@" <> list; }
by_pipe() { cat list | "$PROGRAM" "$@"; }
by_piped_device() { cat list | "$PROGRAM" /dev/stdin "$@"; }
by_other_pipe() { cat list | "$PROGRAM" /dev/fd/3 "$@" 3<&0 < /dev/null; }
by_named_pipe() { timeout 60 sh -c 'cat list > fifo' & "$PROGRAM" fifo "$@"; }

# The program gets only part of the file's text.
by_rest_of_redirect() { { read -r _; "$PROGRAM" "$@"; } < list; }

itself='the list itself'
same_text='a file with the same text as the list'

# Runs the way $1 with --out $2, which has to be refused as naming $3.
expect_refusal() {
  expect_exit 2 "$1" -o "$2"
  cmp -s "$2" original || { echo "$1 -o $2: the file is lost"; exit 1; }
  [ "$(cat err)" = "knots: --out names $3" ] || { echo "$1 -o $2: $(cat err)"; exit 1; }
}

expect_saved() {
  $1 -o "$2" || { echo "$1 -o $2: refused"; exit 1; }
  cmp "$2" picture
}

# Tries the way $1, for which the list's own file is refused as naming $2.
try_way() {
  cp original twin
  for out in list ./list soft hard; do expect_refusal "$1" "$out" "$2"; done

  # Any other file is replaced, even one of the list's size, and a stream is written.
  tr a-z A-Z < original > other
  expect_saved "$1" other
  $1 -o /dev/stdout | cmp - picture
}

by_name > picture
for way in by_name by_link by_hard_link by_name_and_redirect by_name_with_copy_on_input \
  by_rest_of_redirect; do
  try_way "$way" "$itself"
  expect_saved "$way" twin
done

for way in by_redirect by_dash by_device by_descriptor by_links_to_device by_two_way_redirect \
  by_pipe by_piped_device by_other_pipe by_named_pipe; do
  try_way "$way" "$same_text"
  expect_refusal "$way" twin "$same_text"
done
