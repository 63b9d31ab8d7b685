// The storage engine, which ties the cache to the log and the data file.
//
// The data file changes only at a checkpoint, so it and the log can always rebuild the pages
// without trusting anything that's in memory. After a failure, drop the Engine and open it again.
import io
import ./address { Span, Suspect }
import ./cache { Cache }
import ./checkpoint
import ./data_file { DataFile }
import ./log { Dropped, Entry }
import ./page { AuditFailed, Page, PageNumber }
import ./repair
import ./store
import ./transaction { Transaction }

pub const default_cached_pages = 16_384

// A checkpoint is due when either of these is passed.
pub data Limits { cached_pages: Size = default_cached_pages, log_bytes: Size = 64 << 20 }

pub type NoSuchPage { pub readonly number: PageNumber }

pub NoSuchPage is Shown {
  fn text(self) -> LogLine { "there's no page {@number}" }
}

// What a repair found and did. There are no suspects if it was the recovery after a crash.
pub data Repair { suspects: List<Suspect>, replayed: Size, dropped: List<Dropped> }

// A transaction that would write to a damaged region isn't committed. The store is repaired, and
// the caller can then run it again.
pub type Commit = committed(number: Size) | run_again

pub type Engine {
  _lock: io.Lock,
  folder: Path,
  limits: Limits,
  file: DataFile,
  writer: log.Writer,
  cache: Cache = Cache.new(),
  next_number: Size = 1,
  // The number that was next at the last checkpoint.
  checkpoint_number: Size = 1,
  // The orders that need reentering, by their numbers.
  pub readonly dropped: Map<Size, Dropped> = Map(),
  repairs: List<Repair> = [],
}

// Opens a store, and recovers it if its last process didn't stop cleanly.
pub fn open(folder: Path, limits: Limits = Limits {}) -> Engine {
  lock = store.lock(folder)
  log_path = log.path_in(folder)
  contents = log.parse(io.read(log_path))
  file = data_file.open(folder, contents.head.manifest)

  // A killed process may have replaced the log without making its name durable.
  io.sync_parent(log_path)
  writer = log.open(folder, contents.head.generation)
  var engine = Engine { _lock: lock, folder, limits, file, writer }
  engine.rebuild(contents, [])

  engine
}

// Goes back to the log's checkpoint, replays the entries that no bad byte influenced, and saves the
// result as a new checkpoint. Until that's saved the log is as it was, so this can be begun again.
fn Engine.rebuild(edit self, contents: log.Contents, suspects: [Suspect]) {
  @cache = Cache.new()
  if not contents.pages.is_empty() {
    @file.record(contents.head.saved_pages, contents.pages)
    @file.save(contents.head.saved_pages, contents.pages)
  }

  replay = repair.replay(contents, @file)
  @checkpoint_number = replay.first_number
  @next_number = replay.next_number
  @dropped = Map.of(replay.listed(contents.head.dropped), order => (order.number, order))
  dropped = copy replay.dropped
  replayed = @next_number - @checkpoint_number - dropped.size
  @cache = replay.into_cache()

  if not @cache.audit().is_empty() { fail AuditFailed {} }
  if not contents.is_bare or contents.head.manifest is none { @save() }
  if not suspects.is_empty() or not dropped.is_empty() {
    @repairs.push(Repair { suspects, replayed, dropped })
  }
}

// Returns the repairs that have been made since it was last called. They're already durable.
pub fn Engine.take_repairs(edit self) -> List<Repair> { replace(edit @repairs, []) }

// Returns the orders that need reentering, oldest first.
pub fn Engine.dropped_orders(self) -> List<Dropped> {
  @dropped.values().sorted_by(order => order.number)
}

fn Engine.settle(edit self, number: Size?) {
  if number is some(settled) { _ = @dropped.swap_remove(settled) }
}

fn Engine.load(edit self, number: PageNumber) {
  if @cache.pages.has(number) { return }
  if number >= @file.manifest.page_count { fail NoSuchPage { number } }
  @cache.add(number, @file.read(number))
}

pub fn Engine.read(edit self, edit transaction: Transaction, span: Span) -> List<u8> {
  @load(span.page)
  transaction.read(@cache, span)
}

pub fn Engine.write(edit self, edit transaction: Transaction, span: Span, bytes: [u8]) {
  @load(span.page)
  transaction.write(span, bytes)
}

// A commit is durable after the next `sync`. Transactions run one at a time, so call nothing but
// `read`, `write` and `scribble` between its first read and this.
//
// `settles` is the dropped order that this one replaces. It leaves the list in the same log entry,
// so that no crash can lose it or let it be reentered twice.
pub fn Engine.commit(
  edit self,
  take transaction: Transaction,
  order: Str,
  settles: Size? = none,
) -> Commit {
  require if settles is some(settled) { @dropped.has(settled) }

  if not @cache.apply(transaction.writes) {
    @audit()
    return :run_again
  }

  number = @next_number
  @writer.add(Entry {
    number,
    order,
    reads: transaction.reads,
    writes: transaction.writes,
    settles,
  })

  @settle(settles)
  @next_number += 1

  :committed(number)
}

// Takes a dropped order off the list without running it.
pub fn Engine.dismiss(edit self, number: Size) {
  _ = @commit(Transaction.new(), "", settles: number)
}

pub fn Engine.sync(edit self) { @writer.sync() }

// Calls `visit` with each page as the last checkpoint left it, once it has passed an audit.
pub fn Engine.each_saved_page(self, visit: fn(PageNumber, Page)) {
  for number in 0..@file.manifest.page_count { visit(u32(number), @file.read(u32(number))) }
}

// Plays the bug, by changing a page in memory behind the engine's back.
pub fn Engine.scribble(edit self, number: PageNumber, offset: Size, bytes: [u8]) {
  @load(number)
  @cache.scribble(number, offset, bytes)
}

pub fn Engine.is_checkpoint_due(self) -> Bool {
  @cache.pages.size > @limits.cached_pages or @writer.added_size() > @limits.log_bytes
}

// Audits every page in memory, and repairs the store if one fails.
pub fn Engine.audit(edit self) {
  suspects = @cache.audit()
  if suspects.is_empty() { return }

  contents = @writer.read_back()
  @file = data_file.open(@folder, contents.head.manifest)
  @rebuild(contents, suspects)
}

pub fn Engine.checkpoint(edit self) {
  @audit()
  if @next_number != @checkpoint_number { @save() }

  // Pages only leave the cache here, just after an audit, so that no damage leaves unnoticed.
  if @cache.pages.size > @limits.cached_pages { @cache = Cache.new() }
}

fn Engine.save(edit self) {
  @writer = checkpoint.save(@writer, edit @file, @cache, @next_number, @dropped_orders())
  @cache.mark_saved()
  @checkpoint_number = @next_number
}
