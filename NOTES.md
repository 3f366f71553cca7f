# Notes

## Open questions about the spec

- **Which file format?** The spec names none. We use PLINK 1's .bed, .bim and .fam, which hold
  two-bit results by animal or by marker, the marker descriptions, and the recorded parents.
- **Does A/T against T/A show that opposite variants were counted?** Not by itself, since a
  laboratory that read the other DNA strand would describe the same coding that way. The same goes
  for C/G, and for longer variants such as AC/GT. We drop such a marker, unless the user passes
  `--same-strand`.
- **What is "unreliable", and what is "too often"?** The spec gives no numbers. The defaults are
  10% missing or conflicting for a marker and 1% for a parent, and each is an option.
- **What identifies an animal?** Its flock and its tag together, as in PLINK, so that two flocks'
  number 12 aren't merged. `--ignore-flock` goes by the tag alone.

## Rules that must always hold

1. A missing result never becomes a count.
2. Transposing twice restores a table exactly.
3. Coding is reversed only when the marker descriptions show that opposite variants were counted.
4. Conflicting results for the same animal become missing, and every one is listed.
5. A result that nothing contradicts reaches the merged table, at its own animal and marker, unless
   that marker is listed as dropped.
6. A lamb is reported when it conflicts too often with a recorded parent, and never because of
   results that it could have inherited, or that are missing.
7. My files are never overwritten, and I never get half of an output.

## Other rules

Reading
- A .bed whose size doesn't match its .bim and .fam, or whose unused bits aren't zero, is refused.
- A .bed is read while the output is written. If it's replaced meanwhile, or its size or time
  changes, the command exits with 2 and leaves no output. A named pipe is read whole at the start.
- A .bim or .fam is UTF-8 with six fields to a line, and positions are digits. Blank lines are skipped.
- `merge` refuses a marker named `.`, and an animal tagged `0` or `.`. The other commands take them.
- `show` prints `-` for a missing result, and each marker's counted variant after its name.

Markers
- The merged table has every table's markers, matched by name and sorted by chromosome and position.
- Results count copies of the .bim's first variant. The first table that names both sets the coding.
- Variants are compared ignoring case, and `0` or `.` is an unnamed one, which fits any.
- A marker is dropped if a description names no variant or one twice, if the variants differ, or if
  the chromosomes do. Strands are never flipped, so A/G against T/C is dropped.
- A/T against A/T is taken as the same coding, since nothing shows that it isn't.
- If no table names both variants, they have to name the same one. If it changes sides, the marker
  is dropped unless `--same-strand` is given.
- Positions may differ, and the first table that names a chromosome sets the place.
- Chromosomes are a sheep's: 27 to 30 are X, Y, XY and MT. A prefix of `chr` or `OAR` is ignored.
- An animal only counts as tested for a marker if one table has both. A conflict counts as missing.
- Conflicts are listed even at markers that are then dropped as unreliable.

Animals
- Animals stay in the order that they first appear, and none is dropped.
- An animal or a marker that one table lists twice is merged just as if two tables had it.
- One table's missing result doesn't conflict with another's count, and there's no majority vote.
- A sire, dam, sex or phenotype that tables dispute is unknown in the merged .fam. `-9`, `NA` and `.`
  mean unknown, and so does `0` except as a phenotype.

Parents
- A parent is looked for in the lamb's flock. If tables name different parents, all are checked.
- Each parent is checked alone, on the kept markers that aren't on X, Y or MT.
- A parent within the limit is only called consistent if at least 50 markers were compared.
- A mismatch is only reported. It changes neither the results nor the recorded parent.

Lists
- A cell that a spreadsheet could run as a formula gets a `'` before it.
