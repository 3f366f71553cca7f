# Reviews

## 2027-01-08, at c2dab24

### Bugs

**1. If the lines of a candidates' file end in CR alone, all but the first candidate are lost, with no
warning.** That's how a spreadsheet's "Text (Macintosh)" format ends them.

    printf 'hill Angus\rhill Bruce\rhill Clover\rhill Daisy\r' > tmp/mated.txt
    tmp/main merge samples/north.bed samples/south.bed --candidates tmp/mated.txt --out tmp/searched

- The right answer is `hill Fern fits sire hill Bruce`, as with LF or CR LF, or else to refuse the file,
  as such a .bim is refused. README.md says that a candidate is either tried or named on standard error.
- The program exits with 0, prints nothing on standard error, and says `Searches unresolved: 4` and
  `Parents found: 0`. Fern gets `none fits`, and Bruce, Clover and Daisy are searched as lambs.
- It can name a wrong parent too. With two identical twin rams listed, LF gives their lamb
  `several fit`. CR gives `found` for whichever is listed first, which breaks rule 10.

### For the owner to decide

These follow README.md and NOTES.md, but could hurt a user. Each was tried, and exited with 0.

1. **A/T against A/T from the other strand is merged with its counts the wrong way round,** as the
   open question in NOTES.md says. With 500 such lines in 5,000, a true sire was reported at 202
   markers. Nothing warned of it, though the same table had 4,500 lines flipped. Should those
   markers be dropped, or bring a warning, once a table has flipped lines?
2. **Surplus lines still make up results.** One more line in the .bim of a table by animal gave every
   animal two copies at a marker that none was tested for. One more in the .fam of a table of 99
   markers added an untested ram. Should the check of the last animal apply to the last marker too?
3. **A ram can be found as his own dam's sire, if he's in another flock.** `dale Rex` records his dam
   as Clover, who is `hill Clover`. She's "not in the tables" for him, and the summary says
   `hill Clover fits sire dale Rex`. If he's listed under both flocks, it says
   `hill Rex fits sire dale Rex`. Should a search point out such pairs?
4. **A recorded parent's sex isn't checked.** A ram recorded as both sire and dam is `consistent`
   twice, so no dam is searched for. A true dam recorded in the sire's column is a `consistent`
   sire, and the search for a dam then rejects her as `not with the other parent`.
5. **X numbered as 23 gets a true sire reported:** at 84 of 5,000 markers, with 200 on X.
6. **A table that's given twice counts as a retest, and can hide an unreliable marker.** `a.bed b.bed`
   dropped one for conflicts in 5 of 20 animals. `a.bed b.bed a.bed` kept it, since a's other 80
   animals then agreed with themselves. Should the same file twice be refused?
7. **One failed sample in a flock of nine drops every marker,** at the default `--max-missing`.
8. **Many small tables take far more memory than README.md suggests.** The yearly 90,000 animals as 940
   plates of 96 took 12.4 GB and 21 s, or 41 s with one control animal on every plate. That's about
   13 MB a table, and users are told to merge the laboratories' own tables each time.

### What else was tried, with no fault found

- 1,600 generated merges against a separate model, on 1 to 4 cores, with every option, both
  arrangements, empty tables, repeats, blank and flipped lines, twins and disputed records. The merged
  table, the lists and the summary all matched, though of dropped.csv only the names were compared.
  A table from each was transposed twice, and came back the same.
- The yearly merge, transpose and search: 1.0 s, 0.7 s and 3.5 s, in the memory that README.md gives.
- Two runs with one `--out`, a folder made there during a run, kills and a failed write. A .bed
  replaced, touched or cut during a run, and each of a table's files cut at every byte.
- Links, odd paths, odd percentages, names that look like formulas, a full or closed standard output,
  and candidates from a pipe, in UTF-16, with commas or with a heading.
