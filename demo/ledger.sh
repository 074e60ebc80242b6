#!/bin/sh
# A stand-in for the old ledger, for trying the relay.
set -e

# Prints page $1 in a burst of its own. It brings $2 forward, adds $3 if there is one, and ends with $4.
page() {
  printf '\033[5i'
  printf 'DAY BOOK              %s   PAGE %s OF 3\rDAY BOOK\n\n' "$(date +%d/%m/%y)" "$1"
  printf 'Details%37s\r_______%37s\n' Amount ______
  printf '%-32s%12s\n' 'Brought forward' "$2"
  if [ -n "$3" ]; then printf '%-32s%12s\n' "Invoice 10$1" "$3"; fi
  if [ "$1" = 3 ]; then foot='Total'; else foot='Carried forward'; fi
  printf '%-32s%12s\r%44s\n\f' "$foot" "$4" "$4"
  printf '\033[4i'
  echo "Printed page $1"
}

while printf '1 day book, 2 with a page lost, 3 a cent out, 4 a line lost, q quit: ' && read -r choice; do
  case $choice in
    1) page 1 0.00 950.00 950.00; page 2 950.00 284.56 1,234.56; page 3 1,234.56 65.44 1,300.00 ;;
    2) page 1 0.00 950.00 950.00; page 3 1,234.56 65.44 1,300.00 ;;
    3) page 1 0.00 950.00 950.00; page 2 950.00 284.56 1,234.56; page 3 1,234.57 65.44 1,300.01 ;;
    4) page 1 0.00 950.00 950.00; page 2 950.00 '' 1,234.56; page 3 1,234.56 65.44 1,300.00 ;;
    q) break ;;
  esac
done
