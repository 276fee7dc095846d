#!/bin/sh
# Kills the built program, $PROGRAM, at moments spread over a replacement and a little beyond.
set -eu

for version in 0 1; do
  awk -v y="$version" 'BEGIN { for (i = 0; i < 100000; i++) printf "%d %d.5\n", i, 1000 + y }' \
    > "version$version"
done

job() { echo "St Mary's, north aisle, window $1"; }

# The checksum is left out, since it covers the page's number.
header_page() { od -An -j $(($1 * 4096 + 4)) -N 4092 shop; }
out_of_date="panes: one copy of the header is out of date, which the next change will repair"

# These names make the catalog overflow.
"$PROGRAM" create shop
for number in $(seq 1 300); do echo "$number 0" | "$PROGRAM" save shop "$(job "$number")"; done

"$PROGRAM" save shop arch < version1
start=$(date +%s%N)
"$PROGRAM" replace shop arch < version0
microseconds=$(( ($(date +%s%N) - start) / 1000 ))
size=$(wc -c < shop)

stored=0
for percent in $(seq 1 150); do
  next=$((1 - stored))
  delay=$(awk -v us=$((microseconds * percent / 100)) 'BEGIN { printf "%.6f", us / 1e6 }')
  code=0
  timeout --foreground --preserve-status -s KILL "$delay" \
    "$PROGRAM" replace shop arch < "version$next" || code=$?
  [ "$code" -eq 0 ] || [ "$code" -eq 137 ]

  "$PROGRAM" fetch shop arch > fetched
  if [ "$code" -eq 0 ] || ! cmp -s fetched "version$stored"; then stored=$next; fi
  cmp fetched "version$stored"

  # A kill between the header's two copies leaves one out of date, until a change repairs it.
  if [ "$(header_page 0)" = "$(header_page 1)" ]; then
    "$PROGRAM" check shop > /dev/null
  else
    [ "$code" -eq 137 ]
    [ "$("$PROGRAM" check shop 2>&1 || echo $?)" = "$out_of_date
3" ]
  fi
done

# No kill has leaked a page.
"$PROGRAM" replace shop arch < version1
[ "$(wc -c < shop)" -eq "$size" ]

for number in $(seq 1 300); do
  [ "$("$PROGRAM" fetch shop "$(job "$number")")" = "$number 0" ]
done
