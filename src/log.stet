// The log, which is a checkpoint followed by the transactions that have committed since.
//
// Its first frame is a Head. While a checkpoint is being copied to the data file, a frame follows
// for each page. Those are saved all at once, by replacing the file. Each later frame is a batch of
// entries, which were synced together.
//
// README.md explains formats 1 to 4 under "Old formats", and saved/ records each under its number.
import bytes { Bytes }
import io
import ./address { Patch, RegionId }
import ./frames
import ./manifest { Manifest }
import ./page { Page, PageNumber }
import ./store_folder { Moved, StoreFolder, name_count }

pub data Head {
  generation: u64 = 1,                 // tells this log's frames from any other's
  next_number: Size = 1,               // the number of the first transaction after the checkpoint
  saved_pages: List<PageNumber> = [],  // the pages whose frames follow
  dropped: List<Dropped> = [],         // the orders that need reentering, oldest first
  manifest: Manifest? = none,          // the data file, once `saved_pages` have been copied to it
  // The fingerprint that each of `saved_pages` had before. It's new in format 4.
  overwritten: Map<PageNumber, u32> = Map(),
}

pub fn Head.is_format_1(self) -> Bool { @manifest is none }

// A transaction that a repair undid. `region` has the wrong byte that's blamed, and `after` is the
// dropped transaction that had written to that region, if one had.
pub data Dropped {
  number: Size,
  order: Text,
  region: RegionId,
  after: Size?,
  shown: Text = "",  // what its show and read steps gave, each after a space
}

// A committed transaction. `order` is the text of the order that made it, which a repair may run.
pub data Entry {
  number: Size,
  order: Text,
  reads: List<Patch>,
  writes: List<Patch>,
  settles: Size? = none,  // the dropped order that it takes off the list
}

pub Head is Bytes { is_saved = true }
pub Entry is Bytes { is_saved = true }

pub fn read(folder: StoreFolder) -> List<u8> { folder.held.read(folder.resolve(:log)) }

// It's random, so that no other log has had it, and no order can know it.
pub fn new_generation() -> u64 { Random.bytes(8).load_le64(0) }

// The head has the generation, so its own frame can't depend on it.
const head_generation: u64 = 0

pub data LogDamaged {}

pub LogDamaged is Shown {
  fn text(self) -> LogLine { "the log is damaged" }
}

pub type Contents {
  pub readonly head: Head,
  pub readonly pages: Map<PageNumber, Page>,
  // True if nothing follows the head, not even part of a frame, as after a clean stop.
  pub readonly is_bare: Bool,
  // True if there are bytes after the last whole frame, which replacing the log would discard.
  pub readonly has_unreadable_end: Bool,
  pub readonly size: Size,
  // Where the last whole frame ends.
  end: Size,
  // The batches, one after another.
  pub readonly body: List<u8>,
}

fn next_frame(log: [u8], generation: u64, edit offset: Size) -> [u8]? {
  payload = try frames.payload_at(log, generation, offset)
  offset += frames.header_size + payload.size
  payload
}

// Leaves out a bad last batch. A crash may have torn it, or it was damaged after it was reported.
pub fn parse(log: [u8]) -> Contents {
  var offset: Size = 0
  encoded_head = next_frame(log, head_generation, edit offset) else fail LogDamaged {}
  head = bytes.try_decode<Head>(encoded_head) else fail LogDamaged {}
  is_bare = offset == log.size

  var pages = Map<PageNumber, Page>()
  for number in head.saved_pages {
    image = next_frame(log, head.generation, edit offset) else fail LogDamaged {}
    pages[number] = Page.from_image(image, number) else fail LogDamaged {}
  }

  var body = List<u8>()
  while next_frame(log, head.generation, edit offset) is some(batch) { body.extend(batch) }
  if frames.has_frame_after(log, head.generation, offset) { fail LogDamaged {} }

  Contents {
    head,
    pages,
    is_bare,
    has_unreadable_end: offset < log.size,
    size: log.size,
    end: offset,
    body,
  }
}

// Reads the entry that starts at `at` in the body, and moves `at` past it.
pub fn Contents.next_entry(self, edit at: Int) -> Entry {
  claim every logged: List<Entry> {
    every done in 0..logged.size {
      if spells(@body, logged) and old at == encoded(logged[..done]).size {
        succeeds and result == logged[done] and at == encoded(logged[..done + 1]).size
      }
    }
  }

  prove every logged: List<Entry> {
    every done in 0..logged.size {
      if spells(@body, logged) and at == encoded(logged[..done]).size {
        appears_at(@body, bytes.written(logged[done]), at)
          and bytes.fits(logged[done])
          and encoded(logged[..done + 1]).size == at + bytes.written(logged[done]).size
      }
    }
  }

  bytes.try_decode_at<Entry>(@body, edit at) else fail LogDamaged {}
}

pub spec fn encoded(entries: [Entry]) -> [u8] {
  claim result.size >= entries.size

  last = entries.last() else return []
  encoded(entries[..entries.size - 1]) + bytes.written(last)
}

// Whether these are the bytes that a Writer makes of these entries.
pub spec fn spells(body: [u8], entries: [Entry]) -> Bool {
  body == encoded(entries) and every entry in entries { bytes.fits(entry) }
}

pub proof fn splits_at(entries: [Entry], done: Int) {
  require 0 <= done <= entries.size
  claim encoded(entries[..done]).is_prefix_of(encoded(entries))
  claim if done < entries.size {
    encoded(entries[..done + 1]) == encoded(entries[..done]) + bytes.written(entries[done])
      and encoded(entries[..done + 1]).is_prefix_of(encoded(entries))
      and encoded(entries[..done]).size < encoded(entries).size
  }

  decreases entries.size - done

  if done < entries.size { splits_at(entries, done + 1) }
}

// Replaces the log with a checkpoint, all or nothing. `pages` has those that the head names.
// Returns the new log's size.
pub fn replace(folder: StoreFolder, head: Head, pages: Map<PageNumber, Page>) -> Size {
  claim before io.Folder.save_with(_, place, _, durable, _) {
    durable
      and last StoreFolder.resolve(_, which) returned found
      and which == :log
      and found == place
  }

  claim if succeeds { io.Folder.save_with returned _ }

  var offset: Size = 0
  folder.held.save_with(folder.resolve(:log), fill: add => {
    first = frames.wrap(bytes.encode(head), head_generation, 0)
    add(first)

    offset = first.size
    for number in head.saved_pages {
      frame = frames.wrap(pages[number].audited_image(number), head.generation, offset)
      add(frame)
      offset += frame.size
    }
  })

  offset
}

// Adds entries to a log that's bare. One with anything else in it has to be replaced first, since
// an earlier process may have left bytes there that read back but never reached the disk.
pub type Writer {
  file: io.File,
  generation: u64,
  bare_size: Size,
  synced_size: Size,
  batch: List<u8> = [],
  // Only proofs have these: the entries that it has been given, and the batches that it has synced.
  pub readonly entries: ProofOnly<List<Entry>> = proof_only([]),
  synced_body: ProofOnly<List<u8>> = proof_only([]),
}
  claim spells(@synced_body + @batch, @entries)
  claim @file.name.ends_with("pages.log")

// Opens the log that was just read or written. One of another size is a copy that's under way.
pub fn open(folder: StoreFolder, generation: u64, size: Size) -> Writer {
  claim if succeeds { result.entries.is_empty() and result.belongs_to(folder) }

  file = folder.open_file(:log)
  if file.size() != size { fail Moved { name: file.name } }
  Writer { file, generation, bare_size: size, synced_size: size }
}

pub spec fn Writer.belongs_to(self, folder: StoreFolder) -> Bool {
  @file.name == folder.held.name_of("pages.log")
}

// What the log holds after its head, without the frames' headers, once it's synced.
pub spec fn Writer.body(self) -> [u8] { @synced_body + @batch }

// Leaves out the head, which a checkpoint wouldn't shrink.
pub fn Writer.added_size(self) -> Size { @synced_size - @bare_size + @batch.size }

// The entry stays in memory until the next sync.
pub fn Writer.add(edit self, entry: Entry) {
  claim @entries == old @entries + [entry]

  bytes.encode_to(entry, edit @batch)
  @entries = proof_only(@entries + [entry])
}

pub fn Writer.sync(edit self, folder: StoreFolder) {
  proved require @belongs_to(folder)

  // It only writes this store's log, which is seen to be in its place before and after.
  claim before io.File.write_at(file, _, _) {
    identical(file, old @file)
      and file.name == folder.held.name_of("pages.log")
      and folder.saw_in_place(:log, file)
  }

  claim if succeeds {
    after io.File.sync returned _ { folder.saw_in_place(:log, old @file) }
  }

  // The batch is written after the last one, and then synced.
  claim if succeeds and not (old @batch).is_empty() {
    any frames.wrap(payload, generation, offset) returned frame {
      payload == old @batch
        and generation == old @generation
        and offset == old @synced_size
        and @synced_size == offset + frame.size
        and any io.File.write_at(_, at, data) returned _ {
          at == old @synced_size and data == frame
        }
    }
  }

  claim if succeeds {
    after io.File.write_at returned _ { io.File.sync returned _ }
  }

  claim if succeeds {
    @batch.is_empty() and @synced_body == old @synced_body + old @batch
  }

  claim @entries == old @entries

  if @batch.is_empty() { return }

  frame = frames.wrap(@batch, @generation, @synced_size)
  folder.check_in_place(:log, @file)
  @file.write_at(@synced_size, frame)
  @file.sync()
  folder.check_in_place(:log, @file)
  @synced_size += frame.size
  @synced_body = proof_only(@synced_body + @batch)
  @batch.clear()
}

// Replaces this log with a checkpoint, and returns the new one's writer.
//
// It fails if this log was moved aside, even at the last moment, since it might be put back over a
// newer one. But if it has been deleted, only a new log can keep its orders.
pub fn Writer.hand_over(
  self,
  folder: StoreFolder,
  head: Head,
  pages: Map<PageNumber, Page>,
) -> Writer {
  claim if succeeds { result.entries.is_empty() and result.belongs_to(folder) }

  names_before = name_count(@file)
  was_deleted = names_before == 0
  if was_deleted {
    return open(folder, head.generation, replace(folder, head, pages))
  }

  folder.check_in_place(:log, @file)
  size = replace(folder, head, pages)

  // Being replaced costs a file one of its names. If this log still has them all, it was moved out
  // of the way after the check, unless the disk hides deletions.
  kept_its_names = name_count(@file) == names_before
  if kept_its_names and folder.shows_deletions() { fail Moved { name: @file.name } }

  open(folder, head.generation, size)
}

// Syncs the log and reads it all back. There has been no crash, so a bad last batch is damage.
pub fn Writer.read_back(edit self, folder: StoreFolder) -> Contents {
  proved require @belongs_to(folder)
  claim @entries == old @entries

  @sync(folder)
  folder.check_in_place(:log, @file)
  contents = parse(@file.read_all())
  if contents.end != @synced_size { fail LogDamaged {} }

  contents
}
