#!/usr/bin/env python3
"""Searches a flock on a small panel, with some of its animals on denser chips.

To try another size, pass the numbers of dense markers, ewes and lambs.
"""
import functools
import os
import random
import shutil
import subprocess
import sys

DENSE_MARKERS, EWE_COUNT, LAMB_COUNT = map(int, sys.argv[1:] or (120_000, 3_000, 5_000))
RAMS = [f"ram{i}" for i in range(100)]
EWES = [f"ewe{i}" for i in range(EWE_COUNT)]
LAMBS = [f"lamb{i}" for i in range(LAMB_COUNT)]

# A chip has some of these sets of markers, each of which is spread evenly along the chromosome.
SETS = {"shared": 200, "extra": 40, "medium": DENSE_MARKERS // 48 * 4, "dense": DENSE_MARKERS - 200}
PANEL, DENSE = ["shared"], ["shared", "dense"]

rng = random.Random(1)
parents = {lamb: (rng.choice(RAMS), rng.choice(EWES)) for lamb in LAMBS}


def random_markers(name):
    return rng.getrandbits(2 * SETS[name]) & ((1 << 2 * SETS[name]) - 1) // 3


@functools.cache
def genome(animal, name):
    """Two numbers, one from each parent. Bit 2m is set if it has G at the set's marker m."""
    if animal not in parents:
        return random_markers(name), random_markers(name)
    return [first ^ (first ^ second) & random_markers(name)
            for first, second in (genome(parent, name) for parent in parents[animal])]


def write_table(table, chip, animals):
    with open(f"{table}.bim", "w") as bim:
        bim.writelines(f"1 {name}{m} 0 {m * 10**8 // SETS[name]} A G\n"
                       for name in chip for m in range(SETS[name]))
    with open(f"{table}.fam", "w") as fam:
        fam.writelines(f"hill {animal} 0 0 {1 if animal in RAMS else 2} -9\n" for animal in animals)
    with open(f"{table}.bed", "wb") as bed:
        bed.write(b"\x6c\x1b\x00")
        for animal in animals:
            for name in chip:
                first, second = genome(animal, name)
                bed.write(((first | second) << 1 | first & second).to_bytes(SETS[name] // 4, "little"))
    return f"{table}.bed"


def merge(*arguments):
    """Returns the processor time, which depends less on the disk and on other jobs."""
    shutil.rmtree("merged", ignore_errors=True)
    start = os.times().children_user
    subprocess.run([os.environ["PROGRAM"], "merge", *arguments, "--out", "merged"], check=True,
                   stdout=subprocess.DEVNULL)
    return os.times().children_user - start


def search(tables):
    """Checks that each lamb's parents are found, at all the markers that they share with it."""
    beds = [write_table(f"table{i}", *table) for i, table in enumerate(tables)]
    seconds = merge(*beds, "--candidates", "mated.txt")
    tested = {}
    for chip, animals in tables:
        for animal in animals:
            tested.setdefault(animal, set()).update(chip)

    with open("merged/found.csv") as found:
        assert found.read().splitlines()[1:] == [
            f"hill,{lamb},{role},hill,{parent},{sum(map(SETS.get, tested[lamb] & tested[parent]))},0,found"
            for lamb in tested if lamb in parents
            for role, parent in zip(["sire", "dam"], parents[lamb])]
    return beds, seconds


def check(title, *tables):
    """A search should cost about what it does on the panel alone, and a few merges."""
    beds, seconds = search(tables)
    unsearched = merge(*beds)
    print(f"{seconds:.2f} s, against {on_panel:.2f} s on the panel and {unsearched:.2f} s to merge: {title}")
    assert seconds < 5 * (on_panel + unsearched), title


with open("mated.txt", "w") as mated:
    mated.writelines(f"hill {animal}\n" for animal in RAMS + EWES)

everyone = RAMS + EWES + LAMBS
_, on_panel = search([(PANEL, everyone)])
check("one dense ram", (PANEL, everyone), (DENSE, RAMS[:1]))
check("all the rams and ten lambs", (PANEL, everyone), (DENSE, RAMS + rng.sample(LAMBS, 10)))

# Any few animals may have been on any larger chips, and the panel may have markers that those lack.
for draw in range(4):
    tables = [(rng.choice([PANEL, PANEL + ["extra"]]), everyone[i::3]) for i in range(3)]
    for chip in DENSE, ["shared", "medium"], rng.sample(list(SETS), 2):
        few = [animal for kind in (RAMS, EWES, LAMBS) for animal in rng.sample(kind, rng.choice([0, 1, 50]))]
        tables.append((chip, few))
    rng.shuffle(tables)
    check(", ".join(f"{len(animals)} on {'+'.join(chip)}" for chip, animals in tables), *tables)
