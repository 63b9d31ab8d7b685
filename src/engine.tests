import system { FakeDisk }
import ./helpers { span }

with Fs, Disk, FileInfo, FileControl = FakeDisk.new()

fn new_store(limits: Limits = Limits {}) -> Engine {
  store.create("db", 4)
  open("db", limits)
}

// Commits a transaction that writes a byte at the start of each of these pages.
fn Engine.put(edit self, pages: [u32], byte: u8) -> Size? {
  var transaction = Transaction.new()
  for page in pages { @write(edit transaction, span(page, 0, 1), [byte]) }
  @commit(transaction, "put {byte}")
}

// Opens the store, and returns the byte at the start of each page in the data file.
fn saved_bytes() -> List<u8> {
  var found = List<u8>()
  open("db").each_saved_page((_, page) => found.push(page.image[0]))
  found
}

test "what was synced is recovered, and the numbers carry on" {
  var engine = new_store()
  expect engine.put([0, 1], 7) == 1
  engine.checkpoint()
  expect engine.put([1, 2], 8) == 2
  engine.sync()
  expect engine.put([3], 9) == 3
  _ = take engine

  expect saved_bytes() == [7, 8, 8, 0]
  var reopened = open("db")
  expect reopened.put([3], 9) == 3
}

test "a power cut anywhere in a checkpoint loses nothing" {
  var engine = new_store()
  _ = engine.put([0, 2, 3], 7)
  engine.sync()

  Disk.power_loss_after = each(0..24)
  engine.checkpoint() catch _ {}
  _ = take engine
  Disk.restart(each(0..4))

  expect saved_bytes() == [7, 0, 7, 7]
}

test "the data file refuses a page that fails its audit" {
  var engine = new_store()
  before = io.read("db/pages.db")
  _ = engine.put([1], 7)
  engine.scribble(span(1, 900, 1), "x")

  expect engine.file.save([1], engine.cache.pages) fails AuditFailed {}
  expect io.read("db/pages.db") == before
}

test "a full cache is emptied by a checkpoint" {
  var engine = new_store(Limits { cached_pages: 2 })
  _ = engine.put([0, 1], 7)
  expect not engine.is_checkpoint_due()
  _ = engine.put([2], 8)
  expect engine.is_checkpoint_due()

  engine.checkpoint()
  expect engine.cache.pages.is_empty() and not engine.is_checkpoint_due()
  var transaction = Transaction.new()
  expect engine.read(edit transaction, span(2, 0, 1)) == [8]
}

test "a long log is emptied by a checkpoint" {
  var engine = new_store(Limits { log_bytes: 200 })
  for _ in 0..10 { _ = engine.put([0], 7) }
  expect engine.is_checkpoint_due()
  engine.checkpoint()
  expect not engine.is_checkpoint_due()
}

test "a store has one user at a time, and only its own pages" {
  var engine = new_store()
  expect open("db") fails store.StoreError.in_use
  expect engine.put([4], 1) fails NoSuchPage { number: 4 }
}
