#!/bin/sh
# Prints the demo's reports by its layout, as README.md says to.
set -e
demo=$(dirname "$0")/../demo
printf '1\n2\n3\n4\nq\n' | "$PROGRAM" --layouts "$demo/layouts.txt" "$demo/ledger.sh" > screen
cd reports/day-book
test "$(echo *)" = '0001 0002-INCOMPLETE 0003-INCOMPLETE 0004-INCOMPLETE'
printf '%s\n' Page,Details,Amount '1,Invoice 101,950.00' '2,Invoice 102,284.56' '3,Invoice 103,65.44' |
  cmp - 0001/entries.csv
grep -qF 'On page 2, Amount adds up to 950.00, but its total is 1,234.56.' 0004-INCOMPLETE/report.txt
