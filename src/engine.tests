import system { FakeDisk }
import unix { FakeStderr }
import ./frames
import ./helpers { patch, span }
import ./page { AuditFailed }

with Fs, Disk, FileInfo, FileControl = FakeDisk.new(), Stderr = FakeStderr.new()

fn open_db(limits: Limits = Limits {}) -> Engine { open(store.find("db"), limits) }

fn new_store(limits: Limits = Limits {}) -> Engine {
  store.create("db", 4)
  open_db(limits)
}

// Commits a transaction that writes a byte at the start of each of these pages.
fn Engine.put(edit self, pages: [u32], byte: u8) -> Commit {
  var transaction = Transaction.new()
  for page in pages { @write(edit transaction, span(page, 0, 1), [byte]) }
  @commit(transaction, "put {byte}")
}

// Commits a transaction that copies the number at the start of one page to the start of another.
fn Engine.carry(edit self, from: u32, to: u32) -> Commit {
  var transaction = Transaction.new()
  seen = @read(edit transaction, span(from, 0, 8))
  @write(edit transaction, span(to, 0, 8), seen)
  @commit(transaction, "carry: {to}:0 = {from}:0")
}

// Opens the store, and returns the byte at the start of each page in the data file.
fn saved_bytes() -> List<u8> {
  engine = open_db()
  List.filled_by(4, number => engine.file.read(u32(number)).image[0])
}

test "what was synced is recovered, and the numbers carry on" {
  var engine = new_store()
  expect engine.put([0, 1], 7) == :committed(1)
  engine.checkpoint()
  expect engine.put([1, 2], 8) == :committed(2)
  engine.sync()
  expect engine.put([3], 9) == :committed(3)
  _ = take engine

  expect saved_bytes() == [7, 8, 8, 0]
  var reopened = open_db()
  expect reopened.put([3], 9) == :committed(3)
}

test "a power cut anywhere in a checkpoint loses nothing" {
  var engine = new_store()
  _ = engine.put([0, 2, 3], 7)
  engine.sync()

  Disk.power_loss_after = each(0..24)
  engine.checkpoint() catch _ {}
  _ = take engine
  Disk.restart(each(0..4))

  expect saved_bytes() == [7, 0, 7, 7]
}

test "the data file refuses a page that fails its audit" {
  var engine = new_store()
  before = io.read("db/pages.db")
  _ = engine.put([1], 7)
  engine.scribble(1, each(900, 3840, 4080, 4095), "x")

  expect engine.file.save([1], engine.cache.pages, engine.folder) fails AuditFailed {}
  expect io.read("db/pages.db") == before
}

test "a full cache is emptied by a checkpoint" {
  var engine = new_store(Limits { cached_pages: 2 })
  _ = engine.put([0, 1], 7)
  expect not engine.is_checkpoint_due()
  _ = engine.put([2], 8)
  expect engine.is_checkpoint_due()

  engine.checkpoint()
  expect engine.cache.pages.is_empty() and not engine.is_checkpoint_due()
  var transaction = Transaction.new()
  expect engine.read(edit transaction, span(2, 0, 1)) == [8]
}

test "a long log is emptied by a checkpoint" {
  var engine = new_store(Limits { log_bytes: 200 })
  for _ in 0..10 { _ = engine.put([0], 7) }
  expect engine.is_checkpoint_due()
  engine.checkpoint()
  expect not engine.is_checkpoint_due()
}

test "a store has one user at a time, and only its own pages" {
  var engine = new_store()
  expect open_db() fails store.StoreError.in_use
  expect engine.put([4], 1) fails NoSuchPage { number: 4 }
}

fn first_region(page: u32) -> RegionId { RegionId { page, index: 0 } }

// Transaction 3 reads a scribble, and 4 reads what 3 wrote. The others come near, but see neither.
fn store_with_spread_damage() -> Engine {
  var engine = new_store()
  _ = engine.put([0], 5)
  _ = engine.carry(0, 3)
  engine.scribble(0, 0, [99])
  _ = engine.carry(0, 1)
  _ = engine.carry(1, 2)
  _ = engine.put([1], 6)
  _ = engine.carry(1, 3)
  engine.sync()

  engine
}

fn spread_drops() -> List<Dropped> {
  [
    Dropped { number: 3, order: "carry: 1:0 = 0:0", region: first_region(0), after: none },
    Dropped { number: 4, order: "carry: 2:0 = 1:0", region: first_region(1), after: 3 },
  ]
}

test "a checkpoint repairs a scribble, and drops just what it influenced" {
  var engine = store_with_spread_damage()
  engine.checkpoint()
  expect engine.take_repairs()
    == [Repair { suspects: [:region(first_region(0))], replayed: 4, dropped: spread_drops() }]
  _ = take engine

  expect saved_bytes() == [5, 6, 0, 6]
  expect open_db().dropped.values() == spread_drops()
}

test "a scribble is traced even if the process dies before any audit" {
  _ = store_with_spread_damage()

  var engine = open_db()
  expect engine.take_repairs() == [Repair { suspects: [], replayed: 4, dropped: spread_drops() }]
  _ = take engine
  expect saved_bytes() == [5, 6, 0, 6]
}

test "power cuts in a repair, and then in its recovery, change nothing" {
  var engine = store_with_spread_damage()
  Disk.power_loss_after = each(0..20)
  engine.audit() catch _ {}
  _ = take engine
  Disk.restart(each(0..2))

  Disk.power_loss_after = each(0..20)
  _ = open_db() catch _ {}
  Disk.restart(2)

  expect saved_bytes() == [5, 6, 0, 6]
  expect open_db().dropped.values() == spread_drops()
}

test "a write to a damaged region sets off a repair, and can then be run again" {
  var engine = new_store()
  engine.scribble(1, 9, "x")
  expect engine.put([0, 1], 7) == :run_again
  expect engine.take_repairs()
    == [Repair { suspects: [:region(first_region(1))], replayed: 0, dropped: [] }]
  expect engine.put([0, 1], 7) == :committed(1)
}

test "a scribble between a transaction's two reads drops it" {
  var engine = new_store(), transaction = Transaction.new()
  _ = engine.read(edit transaction, span(0, 0, 8))
  engine.scribble(0, 3, "x")
  _ = engine.read(edit transaction, span(0, 0, 8))
  expect engine.commit(transaction, "twice: show 0:0; show 0:0") == :committed(1)

  engine.audit()
  expect engine.dropped.keys() == [1]
  expect engine.dropped[1].shown == " 0 {120 << 24}"
}

test "a repair doesn't take damage to the log's last batch for a torn write" {
  var engine = store_with_spread_damage()
  edit saved = Fs.files["db/pages.log"]
  saved[saved.size - 1] ^= 1

  expect engine.audit() fails log.LogDamaged {}
}

test "damage that runs from an earlier batch to the log's end isn't taken for a torn write" {
  var engine = new_store()
  _ = engine.put([0], 7)
  engine.sync()
  first_end = io.read("db/pages.log").size
  _ = engine.put([1], 8)
  engine.sync()
  _ = take engine

  whole = io.read("db/pages.log")
  damaged = concat([whole[..first_end - 1], List.filled(whole.size - first_end + 1, u8(0xee))])
  io.save("db/pages.log", damaged)
  expect open_db() fails log.LogDamaged {}
  expect io.read("db/pages.log") == damaged
}

// Returns the log of a new store that has had `checkpoints`, and then has committed one order.
fn log_after(folder: Path, checkpoints: Int) -> List<u8> {
  store.create(folder, 4)
  var engine = open(store.find(folder))
  for _ in 0..checkpoints {
    _ = engine.put([0], 6)
    engine.checkpoint()
  }

  _ = engine.put([0], 7)
  engine.sync()
  io.read("{folder}/pages.log")
}

// What a write that was interrupted leaves. The disk may have lost its start and kept its end.
data Tear { lost: u8, kept: u8, shows: Leftover }

// An empty frame has just 4 bytes that aren't zeros, so a long batch can have one by chance.
type Leftover = zeros | empty_frame | frame_of_another_store

test "whatever is in a torn batch or shows through it, the store opens with just the earlier ones" (
  padding: u8,
  tear: Tear,
) {
  checkpoints = each(0, 1)
  foreign = log.parse(log_after("twin", checkpoints)).head.generation
  whole = log_after("db", checkpoints)
  own = log.parse(whole).head.generation

  // The batch holds a frame that someone made from a store with the same history.
  forged = frames.wrap("forged", foreign, whole.size + frames.header_size + padding)
  payload = concat([List.filled(padding, u8(1)), forged, List.filled(500, u8(1))])
  var torn = frames.wrap(payload, own, whole.size)
  torn.truncate(Int(tear.lost) + tear.kept)

  var leftover = List.filled(padding % 4, u8(0))
  leftover.extend(match tear.shows {
    :zeros => List<u8>()
    :empty_frame => frames.wrap([], own, whole.size + leftover.size)
    :frame_of_another_store => frames.wrap("theirs", foreign, whole.size + leftover.size)
  })

  for at in 0..tear.lost { torn[at] = leftover.get(at) else 0 }
  io.save("db/pages.log", whole + torn)
  expect saved_bytes() == [7, 0, 0, 0]
}

test "a recovery that can't write its warning leaves the log for one that can" {
  damaged = concat([log_after("db", 0), "x"])
  io.save("db/pages.log", damaged)

  Stderr.write.answer_next(:failed(each(:full, :closed, :too_many)))
  expect open_db() fails io.Error { .. }
  expect io.read("db/pages.log") == damaged

  expect saved_bytes() == [7, 0, 0, 0]
  expect Stderr.bytes.ends_with("number 2 or later is lost\n")
}

test "a log that skips or repeats a transaction is refused, and nothing is saved" {
  var engine = new_store()
  _ = engine.put([0], 7)
  engine.writer.add(Entry { number: each(1, 3), order: "", reads: [], writes: [] })
  engine.sync()
  _ = take engine
  before = (io.read("db/pages.log"), io.read("db/pages.db"))

  expect open_db() fails log.LogDamaged {}
  expect (io.read("db/pages.log"), io.read("db/pages.db")) == before
}

test "an entry that its own order couldn't have made is refused, and nothing is saved" {
  var engine = new_store()
  order = each("no steps", "o: need 0:0 >= 8; 1:0 = 0:0", "o: 1:0 = 0:0 * 2", "o: 1:0 = 0:8")
  seven = u64(7).le_bytes()
  reads = [patch(0, 0, seven)]
  engine.writer.add(Entry { number: 1, order, reads, writes: [patch(1, 0, seven)] })
  engine.sync()
  _ = take engine
  before = (io.read("db/pages.log"), io.read("db/pages.db"))

  expect open_db() fails log.LogDamaged {}
  expect (io.read("db/pages.log"), io.read("db/pages.db")) == before
}

test "a store works on a disk that can't sync a folder" {
  Fs.can_sync_folders = false
  var engine = new_store()
  _ = engine.put([0], 7)
  engine.checkpoint()
  _ = take engine

  expect saved_bytes() == [7, 0, 0, 0]
}
