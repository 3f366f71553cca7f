#!/bin/sh
# Times a yearly merge, a transpose of the merged table and a search for sires, with each program
# that's named. Run it in a folder that has the tables from yearly_tables.stet.
set -eu

# For the search, the year's 30,000 lambs have no recorded sire, and 200 rams are listed.
awk '$5 == 1 && ++rams <= 200' archive.fam > rams.txt
for lab in dense sparse; do
  ln -sf $lab.bed group-$lab.bed
  ln -sf $lab.bim group-$lab.bim
  awk '$2 >= "UK0060000" { $3 = 0 } { print }' $lab.fam > group-$lab.fam
done

for round in 1 2 3 4 5; do
  for program in "$@"; do
    rm -rf merged by-animal searched
    /usr/bin/time -f "$program merge      %e s  %M KB" \
      "$program" merge archive.bed dense.bed sparse.bed --out merged > summary.txt
    /usr/bin/time -f "$program transpose  %e s  %M KB" \
      "$program" transpose merged/table.bed --out by-animal
    /usr/bin/time -f "$program search     %e s  %M KB" \
      "$program" merge archive.bed group-dense.bed group-sparse.bed --candidates rams.txt \
      --out searched > summary.txt
  done
done 2>&1 | sort
