import system { FakeDisk }
import ./helpers { patch }
import ./page { AuditFailed }
import ./store_folder

with Fs, Disk, FileInfo, FileControl = FakeDisk.new()

fn here() -> StoreFolder { store_folder.open(".") }

fn entry(number: Size) -> Entry {
  Entry { number, order: "o{number}", reads: [patch(0, 8, "in")], writes: [patch(1, 70, "out")] }
}

fn entries_in(log: [u8]) -> List<Entry> {
  contents = parse(log)
  var entries = List<Entry>(), at = 0
  while at < contents.body.size { entries.push(contents.next_entry(edit at)) }
  entries
}

// Writes entries 1 and 2 in one batch and 3 in another, and returns where each batch begins.
fn write_two_batches() -> (Size, Size) {
  var writer = open(here(), 1, replace(here(), Head {}, Map()))
  first = writer.synced_size
  writer.add(entry(1))
  writer.add(entry(2))
  writer.sync(here())
  second = writer.synced_size
  writer.add(entry(3))
  writer.sync(here())

  (first, second)
}

test "a log that's cut short keeps its whole batches" {
  (first, second) = write_two_batches()
  log = io.read("./pages.log")
  expect entries_in(log) == [entry(1), entry(2), entry(3)]
  for size in first..log.size {
    expect entries_in(log[..size]).size == if size < second { 0 } else { 2 }
    expect parse(log[..size]).is_bare == (size == first)
  }
}

test "damage is refused, unless it could be a torn last batch" {
  (_, second) = write_two_batches()
  log = io.read("./pages.log")
  for at in 0..log.size {
    var damaged = copy log
    damaged[at] ^= 0x10
    if at < second {
      expect entries_in(damaged) fails LogDamaged {}
    } else {
      expect entries_in(damaged) == [entry(1), entry(2)]
    }
  }
}

test "a last batch that a power cut left as zeros is discarded" {
  // In each generation there's an offset where the checksum of a header of zeros is 0.
  expect frames.wrap([], 82_739, 22_595) == List.filled(frames.header_size, u8(0))

  _ = replace(here(), Head { generation: 82_739 }, Map())
  expect entries_in(io.read("./pages.log") + List.filled(30_000, u8(0))) == []
}

test "a checkpoint's pages read back, and a damaged page leaves the old log in place" {
  head = Head { generation: 9, saved_pages: [5] }
  var pages = Map.of_pairs([(u32(5), Page.blank(5))])
  _ = replace(here(), head, pages)
  saved = io.read("./pages.log")
  expect parse(saved).head == head and parse(saved).pages == pages
  expect parse(saved[..saved.size - 1]) fails LogDamaged {}

  pages[5].scribble(0, "x")
  expect replace(here(), head, pages) fails AuditFailed {}
  expect io.read("./pages.log") == saved
}
