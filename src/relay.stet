// Passing the pieces of a file from the cores that make them to the one that writes them, in order.
//
// Only one core at a time can write to a file, and that takes longer than the others need to make
// its pieces. So one core does nothing else, and the others keep a few pieces ahead of it.
import cores
import tasks

// Woken whenever a core may have something new to do.
pub const progress = tasks.Notify.new()

// A buffer to fill with the piece that has this number. It may hold an earlier piece's bytes.
pub data Piece { number: Size, bytes: List<u8> }

// A wait was canceled, because another core has failed.
pub data Stopped {}

pub type Pieces {
  count: Size = 0,
  spare: List<List<u8>> = [],
  started: Size = 0,
  made: Map<Size, List<u8>> = Map(),
  gathered: List<u8> = [],  // the result of `gather`, on its way to the caller
}

pub locked port Relay = Pieces {
  begin,
  size,
  is_all_started,
  start,
  finish,
  collect,
  recycle,
  put_gathered,
  take_gathered,
}

default Relay = Pieces {}

// More than this couldn't keep the writer any busier.
const max_makers = 6

// With fewer than this, the writer would mostly wait, so it shares its core.
const min_makers = 2

pub fn maker_count() -> Size {
  count = cores.count()
  if count <= min_makers { count } else { min(count - 1, max_makers) }
}

// Runs `write` on one core, and `make` on each of the others, to pass on `count` pieces.
pub fn run<E: Copy>(
  count: Size,
  write: concurrent fn() fails E | Stopped,
  make: concurrent fn() fails E | Stopped,
) {
  makers = maker_count()
  Relay.begin(count, makers + 2)
  cores.each(1 + makers, core => if core == 0 { write() } else { make() }) catch Stopped(_) {
    panic("a core only stops after another has failed")
  }
}

// Runs `make` as `run` does, and returns `start` followed by the pieces.
pub fn gather<E: Copy>(
  count: Size,
  start: [u8],
  make: concurrent fn() fails E | Stopped,
) -> List<u8> {
  run(count, () => {
    var all = copy start
    write_pieces(piece => all.extend(piece))

    // A core can't return a value or edit its caller's variables, so this goes through the port.
    Relay.put_gathered(all)
  }, make)

  Relay.take_gathered()
}

pub fn Pieces.begin(edit self, count: Size, buffers: Size) {
  self = Pieces { count, spare: List<List<u8>>.filled(buffers, []) }
}

pub fn Pieces.size(self) -> Size { @count }

pub fn Pieces.is_all_started(self) -> Bool { @started == @count }

// Hands out the next piece, if it's one of the first `available` and a buffer is free.
pub fn Pieces.start(edit self, available: Size) -> Piece? {
  if @started >= min(available, @count) { return none }
  bytes = try @spare.pop()
  @started += 1
  Piece { number: @started - 1, bytes }
}

pub fn Pieces.finish(edit self, take piece: Piece) {
  @made[piece.number] = take piece.bytes
  progress.wake_all()
}

pub fn Pieces.collect(edit self, number: Size) -> List<u8>? { @made.swap_remove(number) }

pub fn Pieces.recycle(edit self, take bytes: List<u8>) {
  @spare.push(bytes)
  progress.wake_all()
}

pub fn Pieces.put_gathered(edit self, take bytes: List<u8>) { @gathered = bytes }

pub fn Pieces.take_gathered(edit self) -> List<u8> { @gathered.take() }

// Waits for a piece to make, or returns none once they've all been started.
pub fn next_piece() -> Piece? {
  var piece: Piece? = none
  is_ready = progress.wait_until(() => {
    piece = Relay.start(Relay.size())
    piece is not none or Relay.is_all_started()
  })

  if not is_ready { fail Stopped {} }
  piece
}

// Waits until `pick` has something.
pub fn wait_for<T: Owned>(pick: nonblocking fn() -> T?) -> T {
  :ok(item) = progress.wait_for_item(pick) else fail Stopped {}
  item
}

// Passes each piece to `add` once it has been made.
pub fn write_pieces<E>(add: fn([u8]) fails E) {
  for number in 0..Relay.size() {
    bytes = wait_for(() => Relay.collect(number))
    add(bytes)
    Relay.recycle(bytes)
    _ = tasks.yield_now()
  }
}

// Any bytes that it keeps are left as they were.
pub fn Piece.resize(edit self, size: Size) {
  @bytes.truncate(size)
  @bytes.grow_to(size, 0)
}
