#!/bin/sh
# Runs an outline of two million points through each command of the built program, $PROGRAM.
set -eu

points() {
  awk -v y="$1" 'BEGIN { for (i = 0; i < 2000000; i++) printf "%d.125 -%d.5\n", i, y + i % 977 }'
}

points 1 > old
points 2 > new
"$PROGRAM" create shop
"$PROGRAM" save shop arch < old
"$PROGRAM" fetch shop arch | cmp - old

# The input comes from a reader of the same file, which mustn't deadlock.
"$PROGRAM" fetch shop arch | "$PROGRAM" replace shop arch
size=$(wc -c < shop)

"$PROGRAM" replace shop arch < new
"$PROGRAM" fetch shop arch | cmp - new
[ "$("$PROGRAM" list shop)" = arch ]

"$PROGRAM" delete shop arch
"$PROGRAM" check shop | grep -q '^ok: 0 outlines, 4 pages in use'
"$PROGRAM" save shop oval < old
[ "$(wc -c < shop)" -eq "$size" ]

"$PROGRAM" keep shop 1
"$PROGRAM" replace shop oval < new
"$PROGRAM" restore shop oval --version 4
"$PROGRAM" fetch shop oval | cmp - old
"$PROGRAM" fetch shop oval --version 5 | cmp - new
[ "$("$PROGRAM" history shop oval)" = "6 current points=2000000 width=1999999 height=976
5 earlier points=2000000 width=1999999 height=976" ]

"$PROGRAM" rename shop oval porch
"$PROGRAM" fetch shop porch | cmp - old
"$PROGRAM" fetch shop porch --version 5 | cmp - new
"$PROGRAM" rename shop porch oval

"$PROGRAM" delete shop oval
[ "$("$PROGRAM" list shop --deleted)" = oval ]
"$PROGRAM" forget shop oval
"$PROGRAM" check shop | grep -q '^ok: 0 outlines, 4 pages in use'

# This is the longest history, and its numbers pass 1,000.
"$PROGRAM" create many
"$PROGRAM" keep many 100
echo "1 0" | "$PROGRAM" save many arch
for number in $(seq 2 1001); do echo "$number 0" | "$PROGRAM" replace many arch; done
"$PROGRAM" history many arch > history
[ "$(wc -l < history)" -eq 101 ]
[ "$(head -n 1 history)" = "1001 current points=1 width=0 height=0" ]
[ "$("$PROGRAM" fetch many arch --version 901)" = "901 0" ]
[ "$("$PROGRAM" check many)" = "ok: 1 outline, 105 pages in use, 3 free" ]

"$PROGRAM" rename many arch porch
"$PROGRAM" history many porch | cmp - history
[ "$("$PROGRAM" check many)" = "ok: 1 outline, 105 pages in use, 3 free" ]
