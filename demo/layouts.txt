# The day book that demo/ledger.sh prints.
report DAY BOOK
text Details 1-32
sum Amount 33-44
total Total
