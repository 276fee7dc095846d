#!/bin/sh
# Runs an outline of two million points through each command of the built program, $PROGRAM.
set -eu

points() {
  awk -v y="$1" 'BEGIN { for (i = 0; i < 2000000; i++) printf "%d.125 -%d.5\n", i, y + i % 977 }'
}

points 1 > old
points 2 > new
"$PROGRAM" create shop
"$PROGRAM" save shop arch < old
"$PROGRAM" fetch shop arch | cmp - old

# The input comes from a reader of the same file, which mustn't deadlock.
"$PROGRAM" fetch shop arch | "$PROGRAM" replace shop arch
size=$(wc -c < shop)

"$PROGRAM" replace shop arch < new
"$PROGRAM" fetch shop arch | cmp - new
[ "$("$PROGRAM" list shop)" = arch ]

"$PROGRAM" delete shop arch
"$PROGRAM" check shop | grep -q '^ok: 0 outlines, 4 pages in use'
"$PROGRAM" save shop oval < old
[ "$(wc -c < shop)" -eq "$size" ]
