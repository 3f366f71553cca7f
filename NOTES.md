# Notes

## Rules that must always hold

1. A missing result never becomes a count.
2. Transposing twice restores a table exactly.
3. Coding is reversed only when the marker descriptions show that opposite variants were counted.
4. Conflicting results for the same animal become missing, and every one is listed.
5. A result that nothing contradicts reaches the merged table, at its own animal and marker, unless
   that marker is listed as dropped.
6. A count is never merged if its line names no variant. Nor, with `--flip-strands`, are counts from two
   lines merged at a marker whose two variants don't show their strand.
7. A lamb is reported when it conflicts too often with a recorded parent. Results that are missing, or
   that it could have inherited, never count against a parent or a candidate. Nor does a marker that might
   be on X, Y or MT, without `--check-unplaced`.
8. Every animal in any candidates' file is taken as a candidate, or named on standard error.
9. A parent is called found exactly when it's the only candidate that fits, whatever the order of the
   candidates' file.
10. Checks and searches only report. Neither changes the merged results or a recorded parent, and a search
    changes no other list.
11. A user's files are never overwritten, and an output appears whole or not at all.
12. `show` and `transpose` accept every table that `merge` saves.

## Other rules

These are the rules that neither SPEC.md nor README.md gives. They use README.md's terms.

Reading
- A .bed whose size doesn't match its .bim and .fam, or whose unused bits aren't zero, is refused.
- A .bed is read while the output is written. If it's replaced, or its size or time changes, before
  its last read, the command exits with 2 and leaves no output. A named pipe is read whole at the start.
- A .bim or .fam is UTF-8 with six fields to a line, and positions are digits. Empty lines are skipped.
- A placeholder for a marker's name or an animal's tag gets a table refused, but only by `merge`.
- A .fam line looks like a heading if neither its sex nor its phenotype is a number, a placeholder or one
  ASCII character. A table with such a line is refused. If a merged line would be one, its sex is written
  as `0`, which isn't a dispute.

Markers
- The merged table has every table's markers, matched by name and sorted by chromosome and position.
  Positions may differ, and the first table that names a chromosome sets the place.
- Chromosomes 27 to 30 are X, Y, XY and MT. A prefix of `chr` or `OAR` is ignored, as are leading zeros.
  A placeholder means that the marker is unplaced.
- Results count copies of the .bim's first variant. The first table that names both sets the coding.
- Variants are compared ignoring case, and a placeholder is an unnamed one, which fits any.
- A digit never matches a letter, and longer numbers aren't read as bases. 1/2 against 2/1 is reversed.
- A blank line has no say in the variants, and is never reversed. Its place counts, and its animals count
  as tested.
- A marker is dropped if all its lines are blank, if another line names no variant or one twice, or if the
  variants or the chromosomes differ. If `--flip-strands` would also drop it for not showing its strand,
  the other fault is the reason that's listed.
- If no table names both variants, they have to name the same one, so 0/G against 0/A is dropped.
- Like A/T against T/A, 0/G against G/0 and AC/GT against GT/AC are dropped without `--same-strand`.
- Each line is flipped or not by itself, whatever the rest of its table shows.
- An animal only counts as tested for a marker if one table has both. A conflict counts as missing, and
  is listed even if its marker is then dropped as unreliable.

Animals and their recorded parents
- An animal is its flock and its tag together, as in PLINK, so two flocks' number 12 aren't merged.
- Merged animals are in the order that they first appear.
- An animal or a marker that one table lists twice is merged just as if two tables had it. With
  `--ignore-flock` too, the same flock and tag twice is a retest.
- A retest's count may fill a missing result, since rule 1 means that no count is made up. The two
  don't conflict, and there's no majority vote.
- A sire, dam, sex or phenotype that tables dispute is unknown in the merged .fam. They're compared
  as text, so 1.5 disputes 1.50. A placeholder means unknown, except for a phenotype of `0`.
- Every parent that any table records is checked, each by itself.

Searches
- The files of candidates are read before the tables, and the first that's bad or unreadable is named,
  with its own line numbers. All of each has to be UTF-8, even the fields that are ignored.
- With `--ignore-flock`, a candidate's line still needs its flock, and one tag under two flocks is a repeat.
- A candidate that isn't tried is named after the summary, as the file first spells it, with any
  control characters escaped. It's still listed, so it gets no search.
- A candidate that records an animal as its parent, in either role, isn't a mate in that animal's search
  unless it's also a consistent recorded parent. If all of a role's candidates do, that role has no search.
- A consistent recorded parent is a mate even if it's the candidate itself.

Commands and output
- `--flip-strands` with `--same-strand` is refused before any file is read.
- `show` prints `-` for a missing result, and each marker's counted variant after its name.
- A cell that a spreadsheet could run as a formula gets a `'` before it.
- If the first field of a merged .bim or .fam is just a byte order mark, the file begins with another.
- If a merge's summary can't be printed, it exits with 3, but its folder is complete and stays.
