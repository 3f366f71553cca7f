# Notes

## Open questions about the spec

None.

## Rules that must always hold

1. A missing result never becomes a count.
2. Transposing twice restores a table exactly.
3. Coding is reversed only when the marker descriptions show that opposite variants were counted.
4. Conflicting results for the same animal become missing, and every one is listed.
5. A result that nothing contradicts reaches the merged table, at its own animal and marker, unless
   that marker is listed as dropped.
6. A lamb is reported when it conflicts too often with a recorded parent, and never because of
   results that it could have inherited, or that are missing.
7. My files are never overwritten, and I never get half of an output.
8. Without `--check-unplaced`, a marker that might be on X, Y or MT never counts against a parent.
9. A count whose line names no variant never reaches the merged table.
10. A parent is called found exactly when it's the only candidate that fits, whatever the order of the
    candidates' file. Results that are missing, or that the lamb could have inherited, never count as
    conflicts in a search.
11. A search only reports: the merged table, with its .fam, and the other lists are the same as
    without it.
12. With `--flip-strands`, counts from two lines are never merged at a marker whose two variants don't
    show their strand.
13. Every animal in any candidates' file is taken as a candidate, or named on standard error.
14. `show` and `transpose` accept every table that `merge` saves.

## Other rules

Reading
- Tables are PLINK 1's, and users merge the laboratories' own each time. A .bed can't say that an
  animal wasn't tested, or that a result conflicted, so in a merged table both read as missing.
- A .bed whose size doesn't match its .bim and .fam, or whose unused bits aren't zero, is refused.
- A .bed is read while the output is written. If it's replaced, or its size or time changes, before
  its last read, the command exits with 2 and leaves no output. A named pipe is read whole at the start.
- A .bim or .fam is UTF-8 with six fields to a line, and positions are digits. Empty lines are skipped.
- A *placeholder* is `0`, `-9`, `NA` or `.`. `merge` refuses a marker or an animal that has one for
  its name or tag. The other commands take them.
- A .fam is refused if a line looks like a heading. That's when neither its sex nor its phenotype is
  a number, a placeholder or one ASCII character.
- `show` prints `-` for a missing result, and each marker's counted variant after its name.

Markers
- The merged table has every table's markers, matched by name and sorted by chromosome and position.
- Results count copies of the .bim's first variant. The first table that names both sets the coding.
- Variants are compared ignoring case, and a placeholder is an unnamed one, which fits any.
- A line is *blank* if it names neither variant and has no count for any animal. It has no say in the
  variants, and is never reversed. Its place counts, and its animals count as tested.
- A marker is dropped if all its lines are blank, if another line names no variant or one twice, if
  the variants differ, or if the chromosomes do. Without `--flip-strands`, A/G against T/C is dropped.
- A line's *paired* variants have A and T exchanged, and C and G. With `--flip-strands`, a line that
  would have different variants is *flipped* if the merged line names two single bases, and its paired
  variants fit those. It's taken as it is if they're on the same sides, and reversed if they aren't.
- Each line is flipped or not by itself, whatever the rest of its table shows. A marker with flipped
  lines counts once in `Markers flipped`, and only if it's kept.
- `reversed.csv` has the merged line's letters, so C/T against A/G is listed as G there and A now.
  `dropped.csv` has each line's own.
- `--flip-strands` with `--same-strand` is refused before any file is read.
- A/T against T/A could be the same coding read from the other strand, so the marker is dropped unless
  `--same-strand` is given. The same goes for C/G, and for longer variants, as in AC/GT against GT/AC.
- The single digits 1 and 4, and 2 and 3, are paired as A and T are. 1/2 against 2/1 is reversed.
  A digit never matches a letter, and longer numbers aren't read as bases.
- A/T against A/T is taken as the same coding, unless `--flip-strands` is given. Then a marker whose
  merged line is any such pair is dropped if two of its lines aren't blank, even in one table. A line
  that names a variant isn't blank, though it has no counts. Any other fault in the lines is the reason
  that's listed.
- If no table names both variants, they have to name the same one, so 0/G against 0/A is dropped.
  If it changes sides, the marker is dropped unless `--same-strand` is given.
- Positions may differ, and the first table that names a chromosome sets the place.
- Chromosomes are a sheep's: 27 to 30 are X, Y, XY and MT. A prefix of `chr` or `OAR` is ignored,
  as are leading zeros. A placeholder means that the marker is unplaced.
- By default, the limits are 10% missing or conflicting for a marker, and 1% conflicting for a parent.
- An animal only counts as tested for a marker if one table has both. A conflict counts as missing.
- Conflicts are listed even at markers that are then dropped as unreliable.

Animals
- An animal is its flock and its tag together, as in PLINK, so two flocks' number 12 aren't merged.
- Animals stay in the order that they first appear, and none is dropped.
- An animal or a marker that one table lists twice is merged just as if two tables had it. With
  `--ignore-flock` too, the same flock and tag twice is a retest.
- A retest's count may fill a missing result, since rule 1 means that no count is made up. The two
  don't conflict, and there's no majority vote.
- A sire, dam, sex or phenotype that tables dispute is unknown in the merged .fam. They're compared
  as text, so 1.5 disputes 1.50. A placeholder means unknown, except for a phenotype of `0`.
- Where an animal's merged line would look like a heading, its sex is written as `0`. That isn't a dispute.

Parents
- A parent is looked for in the lamb's flock. If tables name different parents, all are checked.
- Each parent is checked alone.
- A parent within the limit is only called consistent if at least 50 markers were compared.
- A mismatch is only reported. It changes neither the results nor the recorded parent.

Searches, with `--candidates`
- The files are read in order, before the tables, and the first that's bad or unreadable is named, with
  its own line numbers. All of each has to be UTF-8, even the fields that are ignored. A line needs its
  flock with `--ignore-flock` too.
- A candidate that isn't tried is named after the summary, as the file first spells it, with any
  control characters escaped. It's still listed, so it gets no search. A disputed sex is neither 1 nor 2.
- With `--ignore-flock`, one tag under two flocks in the file is a repeat.
- A candidate's recorded parents, in either role, are looked for in its own flock, as any lamb's are.
  An animal gets no search for a role whose candidates are all its recorded children.
- A candidate that isn't tried for a lamb doesn't pass, so it isn't a mate on that account.
- A consistent recorded parent is a mate whatever its sex, and even if it's the candidate itself.
- Agreeing with a mate needs no minimum of markers.
- A search that ends in `too few markers` brings the hint about `--check-unplaced`, as a recorded parent
  does. It's printed once at most, and only if the option would bring in a kept marker.
- Of two candidates that are equally near, the earliest is the first in the merged table.

Output
- A cell that a spreadsheet could run as a formula gets a `'` before it.
- If the first field of a merged .bim or .fam is just a byte order mark, the file begins with another.
- If a merge's summary can't be printed, it exits with 3, but its folder is complete and stays.
