// The storage engine, which ties the cache to the log and the data file.
//
// The data file changes only at a checkpoint, so it and the log can always rebuild the pages
// without trusting anything that's in memory. After a failure, drop the Engine and open it again.
import io
import ./address { Span }
import ./cache { Cache }
import ./data_file { DataFile }
import ./log { Entry, Head }
import ./page { AuditFailed, Page, PageNumber }
import ./store
import ./transaction { Transaction }

// A checkpoint is due when either of these is passed.
pub data Limits { cached_pages: Size = 16_384, log_bytes: Size = 64 << 20 }

pub type NoSuchPage { pub readonly number: PageNumber }

pub NoSuchPage is Shown {
  fn text(self) -> LogLine { "there's no page {@number}" }
}

pub type Engine {
  _lock: io.Lock,
  log_path: Path,
  limits: Limits,
  file: DataFile,
  writer: log.Writer,
  cache: Cache = Cache.new(),
  next_number: Size = 1,
  // The number that was next at the last checkpoint.
  checkpoint_number: Size = 1,
}

// Opens a store, and recovers it if its last process didn't stop cleanly.
pub fn open(folder: Path, limits: Limits = Limits {}) -> Engine {
  lock = store.lock(folder)
  log_path = store.log_path(folder)
  file = data_file.open(store.data_path(folder))
  contents = log.parse(io.read(log_path))

  // A killed process may have replaced the log without making its name durable.
  io.sync_parent(log_path)
  writer = log.open(log_path, contents.head.generation)
  var engine = Engine { _lock: lock, log_path, limits, file, writer }
  engine.rebuild(contents)

  engine
}

// Goes back to the log's checkpoint, replays its entries, and saves the result as a new one.
fn Engine.rebuild(edit self, contents: log.Contents) {
  @cache = Cache.new()
  @next_number = contents.head.next_number
  @checkpoint_number = @next_number
  if contents.is_bare { return }

  @file.save(contents.head.saved_pages, contents.pages)
  contents.each_entry(entry => {
    for write in entry.writes { @load(write.region.page) }
    if not @cache.apply(entry.writes) { fail AuditFailed {} }
    @next_number = entry.number + 1
  })

  if not @cache.audit().is_empty() { fail AuditFailed {} }
  @save()
}

fn Engine.load(edit self, number: PageNumber) {
  if @cache.pages.has(number) { return }
  if number >= @file.page_count { fail NoSuchPage { number } }
  @cache.add(number, @file.read(number))
}

pub fn Engine.read(edit self, edit transaction: Transaction, span: Span) -> List<u8> {
  @load(span.page)
  transaction.read(@cache, span)
}

pub fn Engine.write(edit self, edit transaction: Transaction, span: Span, bytes: [u8]) {
  @load(span.page)
  transaction.write(span, bytes)
}

// Returns the transaction's number. It's durable after the next `sync`. Transactions run one at a
// time, so call nothing but `read`, `write` and `scribble` between its first read and this.
//
// Returns none, and changes nothing, if it would write to a damaged region.
pub fn Engine.commit(edit self, take transaction: Transaction, order: Str) -> Size? {
  if not @cache.apply(transaction.writes) { return none }

  number = @next_number
  @writer.add(Entry { number, order, reads: transaction.reads, writes: transaction.writes })
  @next_number += 1

  number
}

pub fn Engine.sync(edit self) { @writer.sync() }

// Calls `visit` with each page as the last checkpoint left it, once it has passed an audit.
pub fn Engine.each_saved_page(self, visit: fn(PageNumber, Page)) {
  for number in 0..@file.page_count { visit(u32(number), @file.read(u32(number))) }
}

// Plays the bug, by changing a page in memory behind the engine's back.
pub fn Engine.scribble(edit self, span: Span, bytes: [u8]) {
  @load(span.page)
  @cache.scribble(span, bytes)
}

pub fn Engine.is_checkpoint_due(self) -> Bool {
  @cache.pages.size > @limits.cached_pages or @writer.size() > @limits.log_bytes
}

pub fn Engine.checkpoint(edit self) {
  if not @cache.audit().is_empty() { fail AuditFailed {} }
  if @next_number != @checkpoint_number { @save() }

  // Pages only leave the cache here, just after an audit, so that no damage leaves unnoticed.
  if @cache.pages.size > @limits.cached_pages { @cache = Cache.new() }
}

// The pages go to the log first. Once that's replaced the checkpoint has happened, and if the copy
// to the data file is interrupted, `rebuild` makes it again.
fn Engine.save(edit self) {
  dirty = @cache.dirty.keys().sorted()
  if not dirty.is_empty() {
    @replace_log(dirty)
    @file.save(dirty, @cache.pages)
  }

  @replace_log([])
  @cache.mark_saved()
  @checkpoint_number = @next_number
}

fn Engine.replace_log(edit self, saved_pages: [PageNumber]) {
  head = Head { generation: @writer.generation + 1, next_number: @next_number, saved_pages }
  log.replace(@log_path, head, @cache.pages)
  @writer = log.open(@log_path, head.generation)
}
