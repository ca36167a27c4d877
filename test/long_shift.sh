#!/bin/sh
# Runs a very long shift through the built program, $PROGRAM, and checks its totals.
set -eu

# A canister paints four vans, so 100,000 of them take 25,000 blocks.
awk 'BEGIN { for (i = 0; i < 100000; i++) print "red van\n" }' | "$PROGRAM" > out
tail -n 5 out > totals
diff - totals <<'END'
Bodies: 100000
Blocks: 25000
Purges: 25000
Paint used: base coat 197500000 mL, clear coat 135000000 mL, hardener 47500000 mL.
Of that, purged: base coat 7500000 mL, clear coat 5000000 mL, hardener 2500000 mL.
END
