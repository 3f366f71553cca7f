#!/bin/sh
# Times a yearly merge, and a transpose of the merged table, with each program that's named.
# Run it in a folder that has the tables from yearly_tables.stet.
set -eu

for round in 1 2 3 4 5; do
  for program in "$@"; do
    rm -rf merged by-animal
    /usr/bin/time -f "$program merge      %e s  %M KB" \
      "$program" merge archive.bed dense.bed sparse.bed --out merged > summary.txt
    /usr/bin/time -f "$program transpose  %e s  %M KB" \
      "$program" transpose merged/table.bed --out by-animal
  done
done 2>&1 | sort
