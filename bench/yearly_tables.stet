// Writes the tables of a breed society's yearly merge to the working folder, to time the program
// on: archive.bed by marker, and dense.bed and sparse.bed by animal. It shares no code with the
// program.
import io
import random

const markers = 54_000
const sparse_markers = 15_000
const adults = 60_000
const lambs_per_lab = 15_000
const founders = 1_000
const flocks = 40

// An animal has a set of markers from each parent, with a bit for each that has the counted
// variant.
const set_words = markers.ceil_div(64)

data Pedigree { sire: Int, dam: Int, recorded_sire: Int }

data Flock { pedigrees: List<Pedigree>, sets: List<u64> }

data Lab { name: Text, number: Int, animals: List<Int>, markers: List<Int>, by_marker: Bool }

// The same arguments always give the same random-looking bits.
fn noise(a: Int, b: Int, c: Int) -> u64 {
  var bits = u64(a) *% 0x9e37_79b9_7f4a_7c15 +% u64(b) *% 0xd1b5_4a32_d192_ed03 +% u64(c)
  bits = (bits ^ (bits >> 30)) *% 0xbf58_476d_1ce4_e5b9
  bits = (bits ^ (bits >> 27)) *% 0x94d0_49bb_1331_11eb
  bits ^ (bits >> 31)
}

// Animals go round the flocks, and every tenth round is of rams.
fn is_ram(animal: Int) -> Bool { animal / flocks % 10 == 0 }

fn pick_parent(edit rng: random.Rng, lamb: Int, wants_ram: Bool) -> Int {
  loop {
    parent = rng.below(min(lamb, adults) / flocks) * flocks + lamb % flocks
    if is_ram(parent) == wants_ram { return parent }
  }
}

fn breed(edit rng: random.Rng) -> Flock {
  var flock = Flock { pedigrees: [], sets: [] }
  for animal in 0..adults + 2 * lambs_per_lab {
    if animal < founders {
      flock.pedigrees.push(Pedigree { sire: -1, dam: -1, recorded_sire: -1 })
      for word in 0..2 * set_words { flock.sets.push(noise(animal, word, 0)) }
      continue
    }

    (sire, dam) = (pick_parent(edit rng, animal, true), pick_parent(edit rng, animal, false))
    recorded_sire = if rng.below(100) < 3 { pick_parent(edit rng, animal, true) } else { sire }
    flock.pedigrees.push(Pedigree { sire, dam, recorded_sire })
    for side, parent in [sire, dam] {
      for word in 0..set_words {
        choice = noise(animal, word, 1 + side)
        first = flock.sets[2 * parent * set_words + word]
        second = flock.sets[(2 * parent + 1) * set_words + word]
        flock.sets.push((first & choice) | (second & ~choice))
      }
    }
  }

  flock
}

fn Lab.counts_opposite(self, marker: Int) -> Bool {
  @number > 0 and noise(marker, @number, 3) % 3 == 0
}

// The two-bit code that the laboratory reports.
fn Lab.code(self, flock: Flock, animal: Int, marker: Int) -> u8 {
  luck = noise(animal, marker, 4 + @number)
  if luck % 100 == 0 or (marker % 50 == 7 and (luck >> 63) == 0) { return 0b01 }

  at = 2 * animal * set_words + marker / 64
  var copies = Int((flock.sets[at] >> (marker % 64)) & 1)
  copies += Int((flock.sets[at + set_words] >> (marker % 64)) & 1)
  if @number > 0 and animal < adults and (luck >> 20) % 500 == 0 { copies = (copies + 1) % 3 }
  [u8(0b11), 0b10, 0b00][if @counts_opposite(marker) { 2 - copies } else { copies }]
}

fn Lab.bed(self, flock: Flock) -> List<u8> {
  (rows, columns) = if @by_marker { (@markers, @animals) } else { (@animals, @markers) }
  row_size = columns.size.ceil_div(4)
  var bytes = List.filled(rows.size * row_size, u8(0))
  bytes.parallel_chunks(64 * row_size, (start, edit band) => {
    for i, column in columns {
      for offset in 0..band.size / row_size {
        row = rows[start / row_size + offset]
        code = if @by_marker { @code(flock, column, row) } else { @code(flock, row, column) }
        band[offset * row_size + i / 4] |= code << (2 * (i % 4))
      }
    }
  })

  concat([[0x6c, 0x1b, if @by_marker { 1 } else { 0 }], bytes])
}

fn Lab.bim_line(self, marker: Int) -> Text {
  (counted, other) = [("A", "G"), ("C", "T"), ("A", "C"), ("G", "T")][marker % 4]
  variants = if @counts_opposite(marker) { "{other}\t{counted}" } else { "{counted}\t{other}" }
  (chromosome, position) = (1 + marker / 2000, 1000 + marker % 2000 * 48_611)
  "{chromosome}\tOAR{chromosome}_{position}.1\t0\t{position}\t{variants}\n"
}

fn tag(animal: Int) -> Text {
  if animal < 0 { "0" } else { "UK{animal.zero_pad(7)}" }
}

fn Flock.fam_line(self, animal: Int) -> Text {
  parents = "{tag(@pedigrees[animal].recorded_sire)} {tag(@pedigrees[animal].dam)}"
  "flock{animal % flocks} {tag(animal)} {parents} {if is_ram(animal) { 1 } else { 2 }} -9\n"
}

// Some of the numbers below `count`, in a random order.
fn sample(edit rng: random.Rng, count: Int, size: Int) -> List<Int> {
  var numbers = List.filled_by(count, i => i)
  rng.shuffle(edit numbers)
  numbers.truncate(size)
  numbers
}

fn laboratory(edit rng: random.Rng, name: Str, number: Int, retested: Int, chip: Int) -> Lab {
  var animals = sample(edit rng, adults, retested)
  for i in 0..lambs_per_lab { animals.push(adults + (number - 1) * lambs_per_lab + i) }
  rng.shuffle(edit animals)
  Lab { name, number, animals, markers: sample(edit rng, markers, chip), by_marker: false }
}

fn main() {
  var rng = random.new(1)
  flock = breed(edit rng)
  archive = Lab {
    name: "archive",
    number: 0,
    animals: sample(edit rng, adults, adults),
    markers: sample(edit rng, markers, markers),
    by_marker: true,
  }

  dense = laboratory(edit rng, "dense", 1, 2000, markers)
  sparse = laboratory(edit rng, "sparse", 2, 1000, sparse_markers)
  for lab in [archive, dense, sparse] {
    io.save("./{lab.name}.bed", lab.bed(flock))
    io.save("./{lab.name}.bim", lab.markers.map(marker => lab.bim_line(marker)).join(""))
    io.save("./{lab.name}.fam", lab.animals.map(animal => flock.fam_line(animal)).join(""))
  }
}
