# flockmerge

Sheep breeders get genetic results from several laboratories, and flockmerge merges those into one
table. A result says that an animal has 0, 1 or 2 copies of a variant at a *marker*, which is one place
in its DNA, or else it's missing. Laboratories arrange their tables differently, test different sets of
markers, called *chips*, and sometimes count the opposite variant.

The program lines the tables up, corrects reversed coding and drops unreliable markers. It reports lambs
whose results conflict too often with a recorded parent's. If you list the rams and ewes that were mated,
it also searches for the parents that are wrong or unrecorded.

A table is a PLINK 1 `.bed` file, which has a row of results for each animal or for each marker. Beside it,
a `.bim` file has a line for each marker, and a `.fam` file has a line for each animal.

## Merging tables

Build the program, and merge the two sample tables:

    stet build -o tmp/flockmerge
    tmp/flockmerge merge samples/north.bed samples/south.bed --out tmp/merged

The merge prints this summary:

    Animals: 6
    Markers kept: 117
    Markers dropped: 3
    Markers reversed: 3
    Conflicting results: 1
    Disputed records: 0
    Parents consistent: 3
    Parents that couldn't be checked: 0
    Parents mismatched: 1
      hill Fern conflicts with sire Angus at 12 of 117 markers

One of Daisy's results differed between the laboratories, so it became missing. Fern has results that she
couldn't have inherited from Angus, her recorded sire. Read the [warnings](#warnings) before you act on a
report about your own flock.

`--out` names a new folder, which appears whole or not at all. It gets the merged table, as `table.bed`,
`table.bim` and `table.fam`, and these lists:

| File | What it lists |
|-|-|
| `conflicts.csv` | Each result that became missing, with what each table gave, in the merged coding |
| `disputed.csv` | Animals whose sire, dam, sex or phenotype differs between tables |
| `dropped.csv` | Each marker that was left out, and why |
| `found.csv` | Only with `--candidates`: the outcome of each search for a parent |
| `parents.csv` | A verdict on every recorded parent, with mismatches first |
| `reversed.csv` | Each kept marker whose coding was reversed, and in which table |

There are two other commands. `show` prints a table as text, and `transpose` turns a table by animal into
one by marker, or back:

    tmp/flockmerge show tmp/merged/table.bed
    tmp/flockmerge transpose samples/north.bed --out tmp/north-by-marker

A command exits with 0 if the work is done, whatever it found. It exits with 1 for an invalid table or file
of candidates, with 2 for a wrong option or an unreadable file, and with 3 if the output couldn't be
written. NOTES.md has the finer rules.

### Options

| Option of `merge` | Default | What it does |
|-|-|-|
| `--max-missing PERCENT` | 10 | Drops a marker if more of the animals tested for it have no result |
| `--max-conflicts PERCENT` | 10 | Drops a marker if more of the animals with several results there have a conflict, given at least 20 such animals |
| `--max-parent-conflicts PERCENT` | 1 | Reports a lamb if it has 0 copies and a parent 2, or the reverse, at more of the markers where both have results |
| `--same-strand` | | Says that all tables read the same DNA strand, so that A/T against T/A is reversed and not dropped. The same goes for C/G, 1/4 and 2/3 |
| `--flip-strands` | | Keeps markers that a table read from the other DNA strand, as with T/C against A/G, but drops A/T and C/G markers that have several lines. It can't be given with `--same-strand` |
| `--ignore-flock` | | Matches animals and parents by their tags alone, for laboratories that name flocks differently. A table that lists one tag under two flocks is refused |
| `--check-unplaced` | | Says that no unplaced marker is on X, Y or MT, so that parents are checked at those too |
| `--candidates FILE` | | Searches for lambs' parents among the rams and ewes that the file lists. It can be given any number of times |
| `--by-animal` | | Arranges the merged table by animal, and not by marker |

An option that takes a value is refused if it's given twice, except for `--candidates`.

Each of a marker's `.bim` lines is compared with the *merged line*, which goes in the merged `.bim`. A
laboratory that read the other DNA strand writes T/C for A/G, and that normally gets the marker dropped.
With `--flip-strands`, a line that doesn't fit as it's written is *flipped* if it fits with A and T
exchanged, and C and G. So against A/G, T/C or 0/C is taken as it is, and C/T is reversed. That's only done
where the merged line names two single bases, and not for digits or longer variants. The merged `.bim`,
`conflicts.csv` and `reversed.csv` use the merged line's letters, and `dropped.csv` has each line's own.
After `Markers reversed`, the summary gets `Markers flipped`, which counts the kept markers that would have
been dropped without the option.

Parents are checked at the kept markers on chromosomes 1 to 26 and XY. Some parentage panels give no
places, so `--check-unplaced` checks everywhere but X, Y and MT. That brings in chromosome `0`, and any
that the program doesn't know, such as `OAR_X`, `NC_056080.1` or `31`. A parent that's within the limit is
only called *consistent* if at least 50 markers were compared. If a recorded parent or a search has too few
markers, and the option would bring in a kept one, a single line on standard error says so.

## Finding parents

To find Fern's real sire, give the merge a file of *candidates*, which are the rams and ewes that were
mated. The sample file lists Angus, Bruce, Clover and Daisy:

    tmp/flockmerge merge samples/north.bed samples/south.bed --candidates samples/mated.txt --out tmp/searched

The summary now ends with these lines, and `found.csv` has the details:

    Searches unresolved: 0
    Parents found: 1
      hill Fern fits sire hill Bruce

The file for `--candidates` has a flock and a tag on each line, spaced as in a `.fam`. Further fields,
empty lines and repeats are ignored, and `--ignore-flock` applies. A candidate whose merged sex is 1
is tried as a sire, and 2 as a dam, for lambs of every flock. Any other, or one that's in no table,
is named on standard error and isn't tried. CR, LF and CR LF each end a line, and several files count
as one with all their lines, in order.

Every merged animal that the file doesn't list gets a search for each role in which it has no
consistent recorded parent, if there's a candidate to try. A search only reports, and changes neither
the merged table nor the other lists.

A search judges each candidate in these steps:

- A candidate *passes* if it would be consistent as a recorded parent, which takes 50 markers.
- Its *mates* are the lamb's consistent recorded parents in the other role or, if there are none, the
  candidates that pass in that role.
- It *agrees* with a mate unless the lamb's copies couldn't come from one variant of each at more than
  twice `--max-parent-conflicts` of the checked markers where all three have results. That needs no
  minimum of markers, so it agrees even if the three have none in common.
- It *fits* if it passes, and either has no mates or agrees with at least one.

| Verdict in `found.csv` | When | Who is named |
|-|-|-|
| `found` | Exactly one fits | That one |
| `several fit` | More do | Each, in a row of its own |
| `too few markers` | None was compared at 50 markers | Nobody |
| `not with the other parent` | None fits, but the nearest passes | The nearest |
| `none fits` | None passes | The nearest |

The nearest has the lowest share of conflicts of those compared at 50 markers or more, and on a tie
comes first in the merged table. A row's numbers are for the lamb and that candidate alone.

## Warnings

### Tables and samples

- **Merge the laboratories' own tables each time, and not an earlier merged one.** There, an animal that
  wasn't tested at a marker, or whose results conflicted, looks as if it had no result. So `--max-missing`
  can drop every marker that a smaller chip lacks.
- **A table that's given twice counts as a retest.** Its animals then agree with themselves, which can hide
  a marker that often conflicts.
- **Swapped or failed samples can cost everyone markers,** since markers are dropped and animals never are.
  At the default limits, one failed sample in a flock of nine drops every marker.
- **`-` and `N` are taken as real variants, and `unknown` as a real tag.** So N/G against A/G gets a marker
  dropped, and all of a flock's animals that are tagged `unknown` become one. Only `0`, `-9`, `NA` and `.`
  are *placeholders* for something that isn't known.
- **Surplus lines can make up results.** A row's unused bits read as two copies, so a `.fam` with up to
  three lines too many can still fit its `.bed`. `merge` therefore refuses a table of at least 100 marker
  lines, in either arrangement, whose last animal has two copies at every one. No option lets it through,
  so if that animal is real, move it from the end. `transpose` and `show` still take it. This check misses
  smaller tables, and surplus lines in a `.bim`. In a table by animal, up to three of those can give every
  animal two copies at the last markers, and shift the names after them.
- **A lost `.bim` line can shift the names, as a surplus one can.** A table by animal isn't refused for it
  if its rows keep their size, and every animal has two copies at the last marker.

### Strands and chromosomes

- **A/T and C/G markers don't show their strand.** A laboratory that read the other strand there counted
  the opposite variant, under the same letters. Without `--flip-strands`, A/T against A/T is taken as it is.
- **`--flip-strands` costs you those markers, even where the strands were the same.** One is dropped as
  `reversed or on the other strand` if it has two or more lines, even in one table, not counting 0/0 lines
  without results. The same goes for 1/4, 2/3 and longer pairs such as AC/GT, but not where no table names
  both variants.
- **`--check-unplaced` can get a true parent reported,** if some of those markers really are on X, Y or MT.
  A ram lamb has no X from his sire, for example.
- **Chromosome numbers are a sheep's.** If a laboratory numbers X, Y and MT as 23, 24 and 26, as PLINK does
  for people, parents are checked there, so renumber those first. Rename autosomes such as `OAR_1` too, or
  they count as unplaced.

### Parents and searches

- **A mislabeled retest can make a wrong sire consistent,** since its conflicts with the first test become
  missing. Only `conflicts.csv` names that animal.
- **With few markers, or ones that hardly vary, unrelated rams pass.** With 200 rams and no true sire among
  them, 226 of 1,000 lambs had one found at 100 markers, and 3 at 200.
- **A recorded parent's sex isn't checked.** A true dam that's recorded as the sire is consistent.
- **Without `--ignore-flock`, a recorded parent is only looked for in its lamb's flock.** A ram from another
  flock is listed as `parent not in the tables`, even if he was tested.
- **Results can't tell a parent from an unrecorded child.** A candidate is never tried as a parent of its
  own recorded parent. But if a ram's dam isn't recorded, is recorded wrongly or is in another flock, he can
  be found as her sire. Check the animals' ages before you record what's found.

### Memory and files

- **Each table of 54,000 markers costs about 13 MB of memory, even a single plate.** So hundreds of small
  tables take far more than the same animals do in a few large ones.
- **The output doesn't take on its inputs' permissions.** Others may be able to read it, even if the tables
  were private.
- **A run that's interrupted or killed leaves a hidden folder,** `.partial-tree-of-NAME`, beside its output.
  The next run with the same `--out` removes it, or you can.

## Time and memory

A breed society's yearly merge of 90,000 animals at 54,000 markers makes a table of 1.2 GB. These
times are for four cores with AVX-512, with the tables in the system's cache:

| Command | Time | Memory |
|-|-|-|
| `merge` | 0.3 to 0.4 s | 440 MB |
| `merge --candidates`, with 200 rams and 30,000 lambs to search | 1.1 to 1.4 s | 1.1 GB |
| `transpose` of the merged table | 0.3 to 0.4 s | 210 MB |

Just writing and syncing that much took 0.27 s, so a slower disk will set the pace. `--flip-strands`
adds no time or memory that could be measured.

A merge holds the tables that are by animal in memory, and reads large ones that are by marker as it
goes. With `--by-animal` it holds the merged table too, so if memory is short, merge and then
`transpose`, which holds a band of about 11,500 columns at a time.

A table by animal is read once more if its `.bim` has a 0/0 line without results. With such a line
for one marker in 50 in every table, the yearly merge takes about 0.1 s longer.

With `--candidates` the tables are merged three times: to see who needs a search, to keep the results
of those animals, their consistent parents and the candidates, and to save the output. That keeps
13.5 KB for each animal on a chip of 54,000 markers, and twice that for a candidate. The time grows with
the lambs searched times the candidates tried. If the lambs above have no recorded dams either, and
20,000 ewes are listed too, the search takes about 35 s and 1.4 GB.

A pair's cost depends on the smaller of their chips, together with any chips that are no larger, so a
few animals on a dense chip don't slow the rest. Searching 10,000 lambs among 5,100 adults on a panel of
200 markers takes 0.2 s and 60 MB. With 100 rams and ten lambs retested at 600,000 markers, it takes
1.4 s and 300 MB, where that merge without a search takes 1.1 s and 290 MB.

These commands time it on your own machine:

    stet build bench/yearly_tables.stet -o tmp/yearly_tables
    cd tmp && ./yearly_tables && ../bench/yearly.sh ./flockmerge

## What's proved, and what's tested

Stet's prover checks the claims in the source for every input, while a test only tries some inputs.
`stet prove --thorough` runs the proofs, and `stet test --thorough --scripts` runs the tests.

The proofs are about calls that return. None says that a command finishes, or that it can't panic.
The numbers are those of the rules in NOTES.md.

A merge is proved a step at a time, and not from the input files to the output. **That each step is
given the right options and data is only tested.** Some steps work on a *strip*, which is every
animal's results at up to 256 markers.

### Transposing (rules 1 and 2)

The following is proved for `transpose` and the last step of `merge --by-animal`:

- Transposing a table of any shape moves every result, missing or not, to its mirrored place, and
  leaves the unused bits zero. That covers reading the file, if it doesn't change meanwhile, and
  loading, padding, transposing, joining and storing its squares, in any order that cores take turns.
- Doing it twice restores the `.bed` byte for byte, if its header and size are right and its unused
  bits are zero.

A proof can't follow several cores at once. So each core's loop is proved, and so is the state that
they share, but the two are put together on one core, by `transposed_in_turns` in
src/whole_table.stet, which calls the same steps. That the real writer gets every piece, and saves
them in order after the header, is only tested. So are working out the table's shape, copying its
`.bim` and `.fam`, and refusing a damaged or changed file.

### Reversing (rules 3 and 6)

The following is proved:

- A line is marked as reversed only if a named variant has changed sides and no name says otherwise.
  It's taken as it is only if every name that it has is on the same side. For a flipped line, that's
  after exchanging A and T, and C and G.
- Without `--same-strand`, a line is never reversed if it could be the same coding read from the
  other strand.
- A line is flipped exactly when `--flip-strands` is given, the merged line names two single bases,
  and the line fits those after that exchange, but neither way round as it's written.
- With `--flip-strands`, T/C against A/G is taken just as A/G would be, and C/T as G/A. The same goes
  for any two single bases but A/T and C/G. Only lines that would have had different variants are
  flipped.
- With `--flip-strands`, a marker whose two variants don't show their strand is only merged if all its
  lines but one are blank, and so have no counts.
- In a strip, just the marked lines' results are reversed. That turns n copies into 2 - n, and leaves
  a missing result missing.

Reading a variant's name, with its case and its placeholders, is only tested. So are choosing the
table that sets the coding, and counting `Markers flipped`.

### Merging (rules 1, 4, 5, 6 and 12)

The following is proved:

- No line of a `.bim` is lost. Each belongs to a marker that's merged, or to one that's dropped.
- A marker's lines are accepted if they all give the same chromosome and the same two different
  variants, unless rule 6 forbids it. If the first names both variants, the others may also be reversed
  or flipped as above, or leave out one variant or the place. Lines that name different chromosomes are
  never accepted. That accepted lines are then merged, and not dropped, is only tested.
- A line is marked as *blank* exactly when it names neither variant and has no count, if the `.bed`
  doesn't change meanwhile. No other line without a variant is merged. A blank line doesn't stop a
  marker being accepted, if all its lines give one chromosome and the others give the same variants.
- No table that's merged has a placeholder, such as `NA`, for a marker's name or an animal's tag.
  With `--ignore-flock`, none lists one tag under two flocks.
- Each two-bit code is read and written with PLINK's meaning.
- Of the results that are added to a strip of 256 markers, an animal keeps a count exactly when one
  of them is that count and none is another. Otherwise it has no result, whatever the last strip left
  in memory. Wherever they differ, a conflict is noted.
- A marker's numbers of animals that were tested, that kept a result, that had several and that had
  a conflict are exact. It's dropped as unreliable exactly as `--max-missing` and `--max-conflicts` say.
- A strip's part of the merged `.bed` has a row for just the markers that weren't dropped, in order,
  with each animal's result in its place.
- No animal's merged line looks like a heading. That `show` and `transpose` accept the rest of a merged
  table is only tested.

Whether an animal has two copies at every marker is proved to be read correctly from the `.bed`.
Refusing a table for that is only tested.

Adding the right results to a strip is only tested. That means matching markers and animals by name,
and finding each one's rows in each table, though loading, transposing and storing those rows are
each proved. Putting the strips together is only tested too, and so is writing the `.bim`, the `.fam`
and the lists, including that each noted conflict and each dropped marker gets its row.

### Parents (rule 7)

The following is proved:

- In each strip, a lamb is compared with a parent at just the kept markers on chromosomes 1 to 26
  and XY at which both have results. With `--check-unplaced`, it's those that aren't on X, Y or MT.
  The conflicts counted are just those where one has 0 copies and the other 2, so never a result
  that it could have inherited on a chromosome that comes from both parents.
- Adding up the cores' counts loses none.
- Given its counts, a parent is a mismatch exactly when the limit is exceeded.

Reading a chromosome's name is only tested. So are finding a lamb's parents among the animals, and
reporting the verdicts.

### Searches (rules 7 to 10)

The following is proved:

- The candidates for a role depend on which animals the file names, and not on its order or repeats.
  They're in the merged table's order.
- A search's results are from just the markers where parents are checked. Each of those has one column,
  and the tables are asked for no other marker's rows. An animal only has a result in such a column, and
  only if some table has both it and that marker.
- An animal's row has all its results from the strips that are merged for the search, and no others. As in
  a merge, that the right rows are found in each table, and are all added to a strip, is only tested.
- A lamb is compared with one candidate, or with a candidate and its mate, at just the markers where
  they all have results. The conflicts counted are just those that it couldn't have inherited.
- Given the candidates that were tried, their counts and the lamb's consistent parents, a parent is
  found exactly when it's the only one that fits. Each other verdict, and the choice of the nearest,
  follows the table in "Finding parents".

Reading the files of candidates is only tested, so the proofs don't show that every listed animal is
tried. Matching its names and sexes is only tested too, as are choosing who gets a search and who is
tried, writing `found.csv` and the summary, and that a search changes no other output.

### Files (rule 11)

It's proved that the program only changes files through the library's call that saves a whole
folder, always asks that to sync, and never asks it to replace anything. That nothing is then
overwritten, and that a kill, a power cut or a failing disk leaves no partial output under the name
that you gave, is only tested.

### The tests

The tests in src/commands/ run the whole program on a simulated machine, and include this page's
examples. Every file that a merge saves, and all that it prints, is compared with a plain version in
src/plain_merge.tests, on generated tables. Simulations vary the order of the cores and fail the
disk. test/large.py runs the built program on a bred flock of 8,000 animals at 54,000 markers, with
several numbers of cores and with lines from the other strand, and has it find the parents that are
wrong or left out. test/chips.py searches a flock with a few animals on denser chips, and checks the
time taken and the markers compared.

Indexes, sizes and overflows are checked as the program runs, where the compiler can't rule them out.
