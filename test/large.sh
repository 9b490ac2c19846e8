#!/bin/sh
# Runs jobs far larger than any real one through the built program, $PROGRAM.
set -eu
example=$(dirname "$0")/../examples/garden-wall.json

# Prints the example up to its walls.
settings() { sed '/"walls"/,$d' "$example"; }

# Prints the other example's cavity, and the brace that closes a job.
cavity() { sed -n '/"cavity"/,$p' "$(dirname "$example")/cavity-extension.json"; }

expect_line() {
  tr -s ' ' < out | grep -qxF -- "$1" || { echo "expected '$1', but got: $(tail -20 out)"; exit 1; }
}

# A ring of 5,000 walls in Flemish bond, each 20 bricks by 32 courses with a window.
ring() {
  settings
  awk 'BEGIN {
    n = 5000
    window = "{\"from_start\": 890, \"sill\": 900, \"width\": 910, \"height\": 1200}"
    print "\"walls\": {"
    for (i = 0; i < n; i++)
      printf "%s\"w%d\": {\"length\": 4490, \"height\": 2400, \"openings\": [%s]}\n", (i ? "," : ""), i, window
    print "}, \"corners\": ["
    for (i = 0; i < n; i++)
      printf "%s{\"end_of\": \"w%d\", \"start_of\": \"w%d\"}\n", (i ? "," : ""), i, (i + 1) % n
    print "]"
  }'
}

{ ring; echo '}'; } | "$PROGRAM" > out
expect_line ' Laying 5,440,000 bricks at 600.00 per 1,000 3,264,000.00'
expect_line ' Corners 5,000 at 30.00 150,000.00'

# With a cavity, each inner leaf is 3,860 mm long, and has 8.172 square meters and 2.4 m of jambs.
{ ring; echo ','; cavity; } | "$PROGRAM" > out
expect_line ' Laying 5,440,000 bricks at 600.00 per 1,000 3,264,000.00'
expect_line ' Laying 406,223 blocks at 1,900.00 per 1,000 771,823.70'
expect_line ' Ties 157,245 with waste: 3,145 packs of 50 at 14.50 45,602.50'

# The longest and highest wall that can be entered.
{
  settings
  echo '"walls": {"great": {"length": 100000000, "height": 100000000}}}'
} | "$PROGRAM" > out
expect_line ' Laying 1,185,185,896,297 bricks at 600.00 per 1,000 711,111,537,778.20'

{
  settings
  echo '"walls": {"great": {"length": 100000000, "height": 100000000}},'
  cavity
} | "$PROGRAM" > out
expect_line ' Ties 27,500,000,000 with waste: 550,000,000 packs of 50 at 14.50 7,975,000,000.00'

{
  settings | sed 's/"per_corner"/"discount_percent": 99.9, &/'
  echo '"walls": {"great": {"length": 100000000, "height": 100000000}}}'
} | "$PROGRAM" > out
expect_line ' Discount 99.9% of 829,628,349,629.90 -828,798,721,280.27'
