# flockmerge

Merges sheep genotype tables from different laboratories into one. It transposes tables that are
arranged by animal, corrects reversed coding, drops unreliable markers, and reports lambs whose
results conflict too often with a recorded parent's.

A table is a PLINK 1 `.bed` file, by animal or by marker, with its `.bim` and `.fam` beside it.

## Running it

    stet build -o tmp/flockmerge

    tmp/flockmerge merge samples/north.bed samples/south.bed --out tmp/merged
    tmp/flockmerge show tmp/merged/table.bed
    tmp/flockmerge transpose samples/north.bed --out tmp/north-by-marker

The merge prints:

    Animals: 6
    Markers kept: 117
    Markers dropped: 3
    Markers reversed: 3
    Conflicting results: 1
    Disputed records: 0
    Parents consistent: 3
    Parents that couldn't be checked: 0
    Parents mismatched: 1
      hill Fern conflicts with sire Angus at 12 of 117 markers

`--out` names a new folder, which appears whole or not at all. It gets `table.bed`, `table.bim` and
`table.fam`, and after a merge these lists:

| File | What it lists |
|-|-|
| `conflicts.csv` | Each result that became missing, with what each table gave, in the merged coding |
| `disputed.csv` | Animals whose sire, dam, sex or phenotype differs between tables |
| `dropped.csv` | Each marker that was left out, and why |
| `parents.csv` | A verdict on every recorded parent, with mismatches first |
| `reversed.csv` | Each kept marker whose coding was reversed, and in which table |

| Option of `merge` | Default | What it does |
|-|-|-|
| `--max-missing PERCENT` | 10 | Drops a marker if more of the animals tested for it have no result |
| `--max-conflicts PERCENT` | 10 | Drops a marker if more of the animals with several results there have a conflict, given at least 20 such animals |
| `--max-parent-conflicts PERCENT` | 1 | Reports a lamb if it has 0 copies and a parent 2, or the reverse, at more of the markers where both have results |
| `--same-strand` | | Says that all tables read the same DNA strand, so that A/T against T/A, or C/G against G/C, is reversed and not dropped |
| `--ignore-flock` | | Matches animals and parents by their tags alone, for laboratories that name flocks differently |
| `--by-animal` | | Arranges the merged table by animal, and not by marker |

It exits with 0 if the work is done, whatever it found, with 1 for an invalid table, 2 for a wrong
option or an unreadable file, and 3 if the output couldn't be written. NOTES.md has the finer rules.

## Time and memory

A breed society's yearly merge of 90,000 animals at 54,000 markers makes a table of 1.2 GB. On four
cores with AVX-512, with the tables in the system's cache:

| Command | Time | Memory |
|-|-|-|
| `merge` | 0.3 to 0.4 s | 440 MB |
| `transpose` of the merged table | 0.3 to 0.4 s | 210 MB |

Just writing and syncing that much took 0.27 s, so a slower disk will set the pace.

A merge holds the tables that are by animal in memory, and reads large ones that are by marker as it
goes. With `--by-animal` it holds the merged table too, so if memory is short, merge and then
`transpose`, which holds a band of about 11,500 columns at a time.

To time it yourself:

    stet build bench/yearly_tables.stet -o tmp/yearly_tables
    cd tmp && ./yearly_tables && ../bench/yearly.sh ./flockmerge

## What's proved, and what's tested

Proved, for every call that returns:

- Transposing a square of 256 by 256 results moves each one, missing or not, to its mirrored place.
  Doing it twice restores the square.
- Each two-bit code is read and written with PLINK's meaning.
- Reversing turns n copies into 2 - n, and leaves a missing result missing. Given which markers to
  reverse, recoding reverses those and no others, and never turns a missing result into a count.
- Two descriptions of a marker are taken as opposite only if a named variant has changed sides and
  no name says otherwise. Without `--same-strand`, the same variants read from the other strand
  are never taken as opposite.
- Pooling any number of results for one animal and marker gives a count exactly when one of them
  is that count and none is another. Otherwise it gives missing, and flags a conflict if they differ.
- At one marker, a lamb conflicts with a parent exactly when one has 0 copies and the other 2, so
  never over a result that's missing or that it could have inherited.
- Given their counts, a marker is dropped as unreliable, and a parent is a mismatch, exactly when a
  limit is exceeded.

Only tested, mostly against plain versions on generated tables, and end to end on a simulated flock
of 8,000 animals at 54,000 markers:

- Cutting a table into squares and joining them again, and so that a whole table is transposed, and
  that transposing twice restores it byte for byte.
- Reading and writing whole files, and keeping the pieces that the cores make in order.
- Matching markers and animals by name, and bringing the right rows to the steps above.
- Starting an animal's pool from its first result, and carrying it from one table to the next.
- Adding up the counts that the limits apply to, and leaving the sex chromosomes out of them for
  parents.
- Removing dropped markers, and writing the lists, including that every conflict is listed.
- That nothing is overwritten, and that a kill, a power cut or a failing disk leaves no partial
  output under the name that you gave.
