# Notes

## Open questions about the spec

- **Which file format?** The spec names none. We use PLINK 1's .bed, .bim and .fam, which hold
  two-bit results by animal or by marker, the marker descriptions, and the recorded parents.
- **Does A/T against T/A show that opposite variants were counted?** Not by itself, since a
  laboratory that read the other DNA strand would describe the same coding that way. The same goes
  for C/G. We drop such a marker, unless the user passes `--same-strand`.
- **What is "unreliable", and what is "too often"?** The spec gives no numbers. The defaults are
  10% missing or conflicting for a marker and 1% for a parent, and each is an option.
- **What identifies an animal?** Its flock and its tag together, as in PLINK, so that two flocks'
  number 12 aren't merged. `--ignore-flock` goes by the tag alone.

## Rules that must always hold

1. A missing result never becomes a count.
2. Transposing twice restores a table exactly.
3. Coding is reversed only when the marker descriptions show that opposite variants were counted.
4. Conflicting results for the same animal become missing, and every one is listed.
5. A result that nothing contradicts reaches the merged table, at its own animal and marker, unless
   that marker is listed as dropped.
6. A lamb is reported when it conflicts too often with a recorded parent, and never because of
   results that it could have inherited, or that are missing.
7. My files are never overwritten, and I never get half of an output.
