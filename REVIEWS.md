# Reviews

Each review describes the commit that it names. Bugs 1 to 4 and gap 1 have since been fixed.

## 2027-01-08, at c2dab24

### Bugs

**1. If the lines of a candidates' file end in CR alone, all but the first candidate are lost, with no
warning.** That's how a spreadsheet's "Text (Macintosh)" format ends them.

    printf 'hill Angus\rhill Bruce\rhill Clover\rhill Daisy\r' > tmp/mated.txt
    tmp/main merge samples/north.bed samples/south.bed --candidates tmp/mated.txt --out tmp/searched

- The right answer is `hill Fern fits sire hill Bruce`, as with LF or CR LF, or else to refuse the file,
  as such a .bim is refused. README.md says that a candidate is either tried or named on standard error.
- The program exits with 0, prints nothing on standard error, and says `Searches unresolved: 4` and
  `Parents found: 0`. Fern gets `none fits`, and Bruce, Clover and Daisy are searched as lambs.
- It can name a wrong parent too. With two identical twin rams listed, LF gives their lamb
  `several fit`. CR gives `found` for whichever is listed first, which breaks rule 10.

### For the owner to decide

These follow README.md and NOTES.md, but could hurt a user. Each was tried, and exited with 0.

1. **A/T against A/T from the other strand is merged with its counts the wrong way round,** as the
   open question in NOTES.md says. With 500 such lines in 5,000, a true sire was reported at 202
   markers. Nothing warned of it, though the same table had 4,500 lines flipped. Should those
   markers be dropped, or bring a warning, once a table has flipped lines?
2. **Surplus lines still make up results.** One more line in the .bim of a table by animal gave every
   animal two copies at a marker that none was tested for. One more in the .fam of a table of 99
   markers added an untested ram. Should the check of the last animal apply to the last marker too?
3. **A ram can be found as his own dam's sire, if he's in another flock.** `dale Rex` records his dam
   as Clover, who is `hill Clover`. She's "not in the tables" for him, and the summary says
   `hill Clover fits sire dale Rex`. If he's listed under both flocks, it says
   `hill Rex fits sire dale Rex`. Should a search point out such pairs?
4. **A recorded parent's sex isn't checked.** A ram recorded as both sire and dam is `consistent`
   twice, so no dam is searched for. A true dam recorded in the sire's column is a `consistent`
   sire, and the search for a dam then rejects her as `not with the other parent`.
5. **X numbered as 23 gets a true sire reported:** at 84 of 5,000 markers, with 200 on X.
6. **A table that's given twice counts as a retest, and can hide an unreliable marker.** `a.bed b.bed`
   dropped one for conflicts in 5 of 20 animals. `a.bed b.bed a.bed` kept it, since a's other 80
   animals then agreed with themselves. Should the same file twice be refused?
7. **One failed sample in a flock of nine drops every marker,** at the default `--max-missing`.
8. **Many small tables take far more memory than README.md suggests.** The yearly 90,000 animals as 940
   plates of 96 took 12.4 GB and 21 s, or 41 s with one control animal on every plate. That's about
   13 MB a table, and users are told to merge the laboratories' own tables each time.

### What else was tried, with no fault found

- 1,600 generated merges against a separate model, on 1 to 4 cores, with every option, both
  arrangements, empty tables, repeats, blank and flipped lines, twins and disputed records. The merged
  table, the lists and the summary all matched, though of dropped.csv only the names were compared.
  A table from each was transposed twice, and came back the same.
- The yearly merge, transpose and search: 1.0 s, 0.7 s and 3.5 s, in the memory that README.md gives.
- Two runs with one `--out`, a folder made there during a run, kills and a failed write. A .bed
  replaced, touched or cut during a run, and each of a table's files cut at every byte.
- Links, odd paths, odd percentages, names that look like formulas, a full or closed standard output,
  and candidates from a pipe, in UTF-16, with commas or with a heading.

## 2027-01-08, a second review, at 926a71c

The code hasn't changed since the review above, so its bug and its gaps still stand.

### Bugs

**2. If `--candidates` is given twice, the first file is ignored, with no warning.** A breeder could
well keep rams and ewes, or each flock's rams, in separate files.

    printf 'hill Angus\nhill Bruce\n' > tmp/rams.txt
    printf 'hill Clover\nhill Daisy\n' > tmp/ewes.txt
    tmp/main merge samples/north.bed samples/south.bed \
      --candidates tmp/rams.txt --candidates tmp/ewes.txt --out tmp/two-files

- The right answer is `hill Fern fits sire hill Bruce`, as with one file of all four, or else to exit
  with 2 for a wrong option. README.md says that a candidate is either tried or named on standard error.
- The program exits with 0, prints nothing on standard error, and says `Parents found: 0`. Fern gets no
  search, and both rams are searched as lambs. It exits with 0 even if the first file doesn't exist.
- It can name a wrong parent too. Identical twin rams in one file give their lamb `several fit`. With one
  in each file, whichever file comes last has its ram `found`.

**3. One animal on a dense chip makes a search take minutes, where seconds would do.** `panel.bed` has
100 rams, 5,000 ewes and their 10,000 lambs at 200 markers, with no parents recorded. The rams and ewes
are all listed. `dense.bed` has just one of the rams, retested at 600,000 markers that include the 200.

| `merge` of | Time | Memory |
|-|-|-|
| `panel.bed --candidates mated.txt` | 0.3 s | 60 MB |
| `panel.bed dense.bed` | 2.5 s | 290 MB |
| `panel.bed dense.bed --candidates mated.txt` | **131 s** | 3.6 GB |

- The right time is a few seconds. No lamb has a result outside the 200 markers, and the two searches
  give the same found.csv, byte for byte.
- README.md says that the time grows with the lambs times the candidates, and gives 2 minutes for twelve
  times as many pairs.

**4. A merge can save a table that the program then refuses.** One laboratory gives the sex as a word,
and another gives no sex, but a phenotype as a word.

    for t in a b; do cp samples/north.bed tmp/$t.bed; cp samples/north.bim tmp/$t.bim; done
    awk '{ $5 = ($5 == 1 ? "ram" : "ewe"); print }' samples/north.fam > tmp/a.fam
    awk '{ $5 = 0; $6 = "polled"; print }' samples/north.fam > tmp/b.fam
    tmp/main merge tmp/a.bed tmp/b.bed --out tmp/worded
    tmp/main transpose tmp/worded/table.bed --out tmp/turned

- The right answer is a merged table that can be shown and transposed. Both tables are valid by
  NOTES.md, and README.md tells users to merge and then `transpose`.
- The merge exits with 0, and writes `hill Angus 0 0 ram polled`. `transpose` then exits with 1, saying
  that `animal 1 looks like a heading`, and `show` refuses it too.

### For the owner to decide

These follow README.md and NOTES.md, but could hurt a user. Each was tried, and exited with 0. The
tables had 5,000 markers unless it says otherwise, with variant frequencies from 5% to 95%.

9. **A mislabeled retest can clear a wrong sire.** A lamb conflicted with its recorded sire at 394
   markers, and its true sire was found. Then a "retest" was added that was really another lamb, by the
   recorded sire. Their 2,527 conflicts became missing, so the wrong sire was `consistent` at 0 of 2,473,
   and no sire was searched for. Should the summary name an animal whose results conflict that often?
10. **Other mix-ups also show only as a total of conflicts, and rows of conflicts.csv.** Two animals tagged
    `#N/A` or `unknown` become one. So do `hill 12` and `dale 12` from two tables with `--ignore-flock`,
    and `dale` is then in no output. Two swapped pairs in 20 retests cost all 200 animals 1,360 markers.
11. **With few markers, unrelated rams are `found`.** With 200 rams listed and no true sire among them,
    225 of 1,000 lambs got a sire at 60 markers, 184 at 100, and 3 at 200. One ram whose test failed at
    all but 61 markers was found for 27 of 1,000. Should a search need more markers than a check does?
12. **Results that couldn't conflict count as evidence.** A ram with one copy at every marker was found
    for 50 of 50 unrelated lambs, with their dams recorded too. Where 19 markers in 20 hardly varied, an
    unrelated recorded sire was `consistent` for 50 of 50.
13. **A lost .bim line can shift the names, as a surplus one does.** In a table by animal it isn't
    refused if the rows keep their size, and every animal has two copies at the last marker. That got
    a true sire reported at 1,004 of 4,999 markers. README.md only warns of surplus lines.
14. **One failed result still costs everyone a marker, if its line says `-/-` or `N/N` and not `0/0`.**
    `-/G` and `N/G` against A/G are dropped too. Should `N` or `-` be a placeholder there?
15. **Tags that are all digits are written bare in the lists.** By `stet doc csv.Writer.for_people`, Excel
    saves an electronic tag such as 826012345600001 in a rounded form. No spreadsheet was tried here.
16. **A private table's output is readable by everyone:** files of mode 600 were transposed to 644.

### What else was tried, with no fault found

- Tables of 4.5 GB (30,004 animals at 606,004 markers), of 4,000 at 2.3 million, of 12 at 10 million and
  of 2 million at 100. Each was transposed twice, and merged alone into the other arrangement, both ways.
  Every .bed matched byte for byte, and no run took 9 s.
- About 100 generated merges against a separate model, with 1,023 to 65,537 animals or markers, at the
  edges of the program's blocks and batches. They ran with `STET_CORES` from 5 to 64, on builds with and
  without AVX-512. The .bed, `show`'s results, the parents' counts and every cell of conflicts.csv,
  dropped.csv and reversed.csv matched.
- A merge stopped for 70 s and resumed, with its .bed linked and its mode changed meanwhile.
- A link to the user's own folder in place of `.partial-tree-of-NAME`, which is refused and left alone.
  An `--out` of `.`, `..`, 250 characters or bytes that aren't UTF-8, and tables such as `a.bed.bed`.
