#!/usr/bin/env python3
"""Breeds a flock on a 50K chip, splits it between two laboratories, and checks the whole merge.

To try another size, pass the numbers of markers, adults and lambs.
"""
import csv
import filecmp
import os
import random
import shutil
import subprocess
import sys
import time

MARKERS, ADULTS, LAMBS = map(int, sys.argv[1:] or (54_241, 3_001, 5_002))
RAMS = 50  # The rest of the adults are ewes.
RETESTED = ADULTS // 10  # These adults went to both laboratories.
SHIFT = MARKERS // 3  # South's markers begin this far along north's.
WRONG_SIRES = range(0, LAMBS, 100)
MISREAD_MARKER = 5  # South has a wrong result here for the first adult.

# An animal is two numbers, one from each parent. Bit 2m is set if it has G at marker m.
LOW = (4**MARKERS - 1) // 3
rng = random.Random(1)


def random_markers():
    return rng.getrandbits(2 * MARKERS) & LOW


def gamete(animal):
    choice = random_markers()
    return (animal[0] & choice) | (animal[1] & ~choice)


def codes(animal, missing=0, counts_g=0):
    first, second = animal[0] ^ counts_g, animal[1] ^ counts_g
    return ((first | second) & ~missing) << 1 | (first & second) | missing


def row(number):
    return number.to_bytes((MARKERS + 3) // 4, "little")


def south_row(animal, missing=0):
    number = codes(animal, missing, south_counts_g)
    return row(number >> 2 * SHIFT | (number & (4**SHIFT - 1)) << 2 * (MARKERS - SHIFT))


def write_lines(path, lines):
    with open(path, "w") as file:
        file.writelines(line + "\n" for line in lines)


def report(name):
    with open(f"merged/{name}.csv") as file:
        return list(csv.reader(file))[1:]


def run(*arguments, **variables):
    start = time.monotonic()
    subprocess.run([os.environ["PROGRAM"], *arguments], check=True, stdout=subprocess.DEVNULL,
                   env={**os.environ, **variables})
    print(f"{time.monotonic() - start:.2f} s: {' '.join(arguments)}")


def code_at(path, columns, row_index, column):
    with open(path, "rb") as file:
        file.seek(3 + row_index * ((columns + 3) // 4) + column // 4)
        return file.read(1)[0] >> 2 * (column % 4) & 3


south_counts_g = sum(4**m for m in range(3)) * ((4 ** (MARKERS // 7 * 7) - 1) // (4**7 - 1))
is_reversed = [m % 7 < 3 and m < MARKERS // 7 * 7 for m in range(MARKERS)]
adults = [(random_markers(), random_markers()) for _ in range(ADULTS)]
parents = [(rng.randrange(1, RAMS), rng.randrange(RAMS, ADULTS)) for _ in range(LAMBS)]

with open("north.bed", "wb") as north, open("south.bed", "wb") as south, \
        open("expected.bed", "wb") as expected:
    for file in north, south, expected:
        file.write(b"\x6c\x1b\x00")

    misread = 4**MISREAD_MARKER
    for index, adult in enumerate(adults):
        north.write(row(codes(adult)))
        expected.write(row(codes(adult, misread if index == 0 else 0)))
        if index == 0:
            south.write(south_row((adult[0] ^ misread, adult[1])))
        elif index < RETESTED:
            south.write(south_row(adult, random_markers() & random_markers()))

    with_results, has_misread_marker = [], []
    for index, (sire, dam) in enumerate(parents):
        lamb = (gamete(adults[0 if index in WRONG_SIRES else sire]), gamete(adults[dam]))
        missing = random_markers() & random_markers() & random_markers() & random_markers()
        with_results.append(MARKERS - bin(missing).count("1"))
        has_misread_marker.append(not missing & misread)
        south.write(south_row(lamb, missing))
        expected.write(row(codes(lamb, missing)))

adult_lines = [f"hill adult{i} 0 0 {1 if i < RAMS else 2} -9" for i in range(ADULTS)]
lamb_lines = [f"hill lamb{i} adult{sire} adult{dam} 0 -9" for i, (sire, dam) in enumerate(parents)]
write_lines("north.fam", adult_lines)
write_lines("south.fam", adult_lines[:RETESTED] + lamb_lines)
write_lines("north.bim", (f"1 m{m} 0 {m} A G" for m in range(MARKERS)))
write_lines("south.bim", (f"1 m{m} 0 {m} {'G A' if is_reversed[m] else 'A G'}"
                          for m in [*range(SHIFT, MARKERS), *range(SHIFT)]))

run("transpose", "south.bed", "--out", "once")
run("transpose", "once/table.bed", "--out", "twice")
assert filecmp.cmp("south.bed", "twice/table.bed", shallow=False)
for _ in range(2000):
    animal, marker = rng.randrange(RETESTED + LAMBS), rng.randrange(MARKERS)
    assert (code_at("south.bed", MARKERS, animal, marker)
            == code_at("once/table.bed", RETESTED + LAMBS, marker, animal))

run("merge", "north.bed", "once/table.bed", "--by-animal", "--out", "merged")
assert filecmp.cmp("expected.bed", "merged/table.bed", shallow=False)
assert [line[1:3] for line in report("conflicts")] == [["adult0", f"m{MISREAD_MARKER}"]]
assert [line[0] for line in report("reversed")] == [f"m{m}" for m in range(MARKERS) if is_reversed[m]]
assert report("dropped") == []

checks = report("parents")
doubted = [(line[1], line[2], line[6]) for line in checks if line[6] != "consistent"]
assert len(checks) == 2 * LAMBS
assert all(int(line[4]) == with_results[int(line[1][len("lamb"):])] for line in checks)
assert doubted == [(f"lamb{i}", "sire", "mismatch") for i in WRONG_SIRES]

# The work is divided differently on each of these, which mustn't show in any file.
for cores in "1", "2", "7":
    out = f"on-{cores}"
    run("merge", "north.bed", "once/table.bed", "--by-animal", "--out", out, STET_CORES=cores)
    for name in os.listdir("merged"):
        assert filecmp.cmp(f"merged/{name}", f"{out}/{name}", shallow=False), (cores, name)
    shutil.rmtree(out)

# Had south read every other marker from the other strand, flipping would restore every file.
shutil.copy("once/table.bim", "one-strand.bim")
with open("one-strand.bim") as file:
    write_lines("once/table.bim", (line.translate(str.maketrans("AG", "TC")) if i % 2 else line
                                   for i, line in enumerate(file.read().splitlines())))

run("merge", "north.bed", "once/table.bed", "--by-animal", "--flip-strands", "--out", "flipped")
for name in os.listdir("merged"):
    assert filecmp.cmp(f"merged/{name}", f"flipped/{name}", shallow=False), name
shutil.rmtree("flipped")
shutil.copy("one-strand.bim", "once/table.bim")

# Some lambs lose their recorded sire, their dam or both. Those and the wrong sires are all found.
NO_SIRE, NO_DAM = range(1, LAMBS, 2), range(0, LAMBS, 375)
write_lines("once/table.fam", adult_lines[:RETESTED] + [
    f"hill lamb{i} {0 if i in NO_SIRE else f'adult{sire}'} {0 if i in NO_DAM else f'adult{dam}'} 0 -9"
    for i, (sire, dam) in enumerate(parents)])

found = []
for i, (sire, dam) in enumerate(parents):
    if i in WRONG_SIRES:
        compared = with_results[i] - has_misread_marker[i]  # The first adult has no result there.
        found.append(f"hill,lamb{i},sire,hill,adult0,{compared},0,found")
    if i in NO_SIRE:
        found.append(f"hill,lamb{i},sire,hill,adult{sire},{with_results[i]},0,found")
    if i in NO_DAM:
        found.append(f"hill,lamb{i},dam,hill,adult{dam},{with_results[i]},0,found")

run("merge", "north.bed", "once/table.bed", "--out", "unsearched")
for cores in "1", "2", "7":
    shutil.rmtree("merged")
    write_lines("mated.txt", rng.sample(adult_lines, ADULTS))
    run("merge", "north.bed", "once/table.bed", "--candidates", "mated.txt", "--out", "merged",
        STET_CORES=cores)
    assert [",".join(line) for line in report("found")] == found
    for name in os.listdir("unsearched"):
        assert filecmp.cmp(f"unsearched/{name}", f"merged/{name}", shallow=False), (cores, name)
