// The storage engine, which ties the cache to the log and the data file.
//
// The data file changes only at a checkpoint, so it and the log can always rebuild the pages
// without trusting anything that's in memory. After a failure, drop the Engine and open it again.
import io
import ./address { Patch, RegionId, Span, Suspect }
import ./cache { Cache }
import ./checkpoint
import ./data_file { DataFile }
import ./history { Checkpoint, Scribble, is_faithful, is_scribbled, verdict, writes_of }
import ./log { Dropped, Entry }
import ./page { Page, PageNumber, region_size }
import ./recovery { Recovered }
import ./repair
import ./store
import ./store_folder { StoreFolder }
import ./transaction { Transaction }

part proofs/engine

pub const default_cached_pages = 16_384

// A checkpoint is due when either of these is passed.
pub data Limits { cached_pages: Size = default_cached_pages, log_bytes: Size = 64 << 20 }

pub type NoSuchPage { pub readonly number: PageNumber }

pub NoSuchPage is Shown {
  fn text(self) -> LogLine { "there's no page {@number}" }
}

// What a repair found and did. There are no suspects if it was the recovery after a crash.
pub data Repair {
  suspects: List<Suspect>,
  replayed: Size,
  adjusted: Size = 0,
  dropped: List<Dropped>,
}

// A transaction that would write to a damaged region isn't committed. The store is repaired, and
// the caller can then run it again.
pub type Commit = committed(number: Size) | run_again

pub type Engine {
  _lock: io.Lock,
  folder: StoreFolder,
  limits: Limits,
  file: DataFile,
  writer: log.Writer,
  cache: Cache = Cache.new(),
  next_number: Size = 1,
  // The number that was next at the last checkpoint.
  checkpoint_number: Size = 1,
  // The orders that need reentering, by their numbers.
  pub readonly dropped: Map<Size, Dropped> = Map(),
  repairs: List<Repair> = [],
  // The regions that committed transactions have read since the last audit or `confirm_reads`.
  // Repeats stay in, since a Set would slow each commit, and the log's limit bounds them.
  unchecked_reads: List<RegionId> = [],
  // Only proofs have this: how many entries the log had been given then.
  checked_entries: ProofOnly<Size> = proof_only(0),
}
  claim @writer.belongs_to(@folder)

  // Since the checkpoint, the log has been given each write that the pages have had, in order.
  claim @cache.writes == writes_of(@writer.entries)
  claim @next_number == @checkpoint_number + @writer.entries.size
  claim every i, entry in @writer.entries { entry.number == @checkpoint_number + i }

  // It has also been given the bytes that were really read.
  claim every saved: Checkpoint {
    if saved.includes(@cache.saved) { is_faithful(saved, @writer.entries, @cache.scribbles) }
  }

  claim every number, order in @dropped { order.number == number }

  // No logged read is left out of the next check, and nothing else is in it.
  claim @checked_entries <= @writer.entries.size
  claim every id: RegionId {
    @unchecked_reads.has(id) == any i in @checked_entries..@writer.entries.size {
      any seen in @writer.entries[i].reads { seen.region == id }
    }
  }

// Whether each region that these reads came from passes its audit.
pub spec fn Engine.is_sound_for(self, reads: [Patch]) -> Bool {
  every seen in reads { @cache.is_sound_at(seen.region) }
}

// Whether nothing but a scribble has changed what the transaction read.
pub spec fn Engine.is_current(self, transaction: Transaction) -> Bool {
  every seen in transaction.reads {
    @cache.pages.has(seen.region.page)
      and (is_scribbled(@cache.scribbles, seen.region) or @cache.has_bytes(seen))
  }
}

// Opens a store, and recovers it if its last process didn't stop cleanly.
pub fn open(take folder: StoreFolder, limits: Limits = Limits {}) -> Engine {
  // The log that it finds is always replayed.
  claim if succeeds { Engine.rebuild returned _ }
  claim before Engine.rebuild(_, contents, _) {
    last log.parse returned parsed and identical(contents, parsed)
  }

  store.Opened { lock, contents, file } = store.open(folder)
  writer = store.open_writer(folder, contents)
  var engine = Engine { _lock: lock, folder, limits, file, writer }
  engine.rebuild(contents, [])

  engine
}

// Recovers the store from this log, and goes on from the result.
fn Engine.rebuild(edit self, contents: log.Contents, suspects: [Suspect]) {
  proved require @writer.entries.is_empty()

  claim if succeeds { recovery.recover returned _ }
  claim before recovery.recover(_, recovered, _, _) { identical(recovered, contents) }

  // The engine goes on from just what the replay of this log made.
  claim if succeeds {
    last repair.replay returned replay
      and identical(@cache.pages, replay.clean.pages)
      and @next_number == replay.next_number
      and every _, order in @dropped { replay.is_listed(contents.head.dropped, order) }
      and every number: Size {
        @dropped.has(number)
          == (replay.dropped.any(order => order.number == number)
            or (contents.head.dropped.any(order => order.number == number)
              and not repair.is_settled(replay.entries, number)))
      }
  }

  recovered = recovery.recover(@folder, contents, edit @file, edit @writer)
  @note_repair(recovered.replay, suspects)
  @go_on_from(recovered)
}

// A recovery that only replayed orders isn't reported.
fn Engine.note_repair(edit self, replay: repair.Replay, suspects: [Suspect]) {
  if suspects.is_empty() and replay.adjusted == 0 and replay.dropped.is_empty() { return }

  @repairs.push(Repair {
    suspects,
    replayed: replay.replayed(),
    adjusted: replay.adjusted,
    dropped: replay.dropped,
  })
}

// Takes the pages and the list of a recovery that has been saved.
fn Engine.go_on_from(edit self, take recovered: Recovered) {
  proved require @writer.entries.is_empty()
  claim identical(@cache.pages, (old recovered).replay.clean.pages)
  claim @next_number == (old recovered).replay.next_number
  claim every _, order in @dropped { (old recovered).listed.has(order) }
  claim every order in (old recovered).listed { @dropped.has(order.number) }

  Recovered { replay, listed } = take recovered
  @next_number = replay.next_number
  @checkpoint_number = replay.next_number
  @dropped = Map.of(listed, order => (order.number, order))
  @cache = replay.into_cache()
  @cache.mark_saved()
}

// Returns the repairs that have been made since it was last called. They're already durable.
pub fn Engine.take_repairs(edit self) -> List<Repair> { replace(edit @repairs, []) }

// Returns the orders that need reentering, oldest first.
fn Engine.dropped_orders(self) -> List<Dropped> {
  @dropped.values().sorted_by(order => order.number)
}

fn Engine.load(edit self, number: PageNumber) {
  if @cache.pages.has(number) { return }
  if number >= @file.manifest.page_count { fail NoSuchPage { number } }
  @cache.add(number, @file.read(number))
}

pub fn Engine.read(edit self, edit transaction: Transaction, span: Span) -> List<u8> {
  claim transaction.only_read(old transaction, @cache)
  claim if succeeds { transaction.accounts_for_all(span, result) }
  claim if (old self).is_current(old transaction) { @is_current(transaction) }

  @load(span.page)
  transaction.read(@cache, span)
}

pub fn Engine.write(edit self, edit transaction: Transaction, span: Span, bytes: [u8]) {
  claim transaction.reads == old transaction.reads
  claim if succeeds { transaction.has_written(old transaction, span, bytes) }
  claim if (old self).is_current(old transaction) { @is_current(transaction) }

  @load(span.page)
  transaction.write(span, bytes)
}

// A commit is durable after the next `sync`. Transactions run one at a time, so call nothing but
// `read`, `write` and `scribble` between its first read and this.
//
// `settles` is the dropped order that this one replaces. It leaves the list in the same log entry,
// so that no crash can lose it or let it be reentered twice.
pub fn Engine.commit(
  edit self,
  take transaction: Transaction,
  order: Str,
  settles: Size? = none,
) -> Commit {
  require if settles is some(settled) { @dropped.has(settled) }
  proved require @is_current(transaction)

  // The log gets all of its reads and writes, and nothing else comes off the list.
  claim if succeeds and result is :committed(number) {
    @writer.entries.size == (old @writer.entries).size + 1
      and (old @writer.entries).is_prefix_of(@writer.entries)
      and @writer.entries.last() is some(entry)
      and entry.number == number
      and entry.order == order
      and entry.reads == (old transaction).reads
      and entry.writes == (old transaction).writes
      and entry.settles == settles
      and every other: Size {
        @dropped.get(other) == if settles == other { none } else { (old @dropped).get(other) }
      }
  }

  // Its reads are left for the next check, along with those that were already waiting.
  claim if succeeds and result is :committed(_) { @checked_entries == old @checked_entries }

  // It's only put off if it would write to a damaged region.
  claim if every write in transaction.writes { (old @cache).is_sound_at(write.region) } {
    succeeds and result is :committed(_)
  }

  spec before = @cache
  if not @cache.apply(transaction.writes) {
    @audit()
    return :run_again
  }

  prove every saved: Checkpoint {
    every seen in transaction.reads {
      if saved.includes(before.saved) {
        is_scribbled(before.scribbles, seen.region) or saved.has_bytes(before.writes, seen)
      }
    }
  } by {
    cache.holds_in_any_checkpoint(before, saved, seen)
  }

  @unchecked_reads.append(transaction.reads.map(seen => seen.region))
  number = @next_number
  @writer.add(Entry {
    number,
    order,
    reads: transaction.reads,
    writes: transaction.writes,
    settles,
  })

  if settles is some(settled) { _ = @dropped.swap_remove(settled) }
  @next_number += 1

  :committed(number)
}

// Checks that no stray bytes have reached a transaction that won't be committed, since no later
// repair will hear of it. If some may have, this repairs the store and returns false, and the
// caller can then run it again.
//
// They could only come from a region that it read, or that a committed transaction did. Each of
// those reads needs checking just once, since a later scribble can't have influenced it.
pub fn Engine.confirm_reads(edit self, transaction: Transaction) -> Bool {
  spec is_sound = (old self).is_sound_for(transaction.reads)
    and every i in old @checked_entries..(old @writer.entries).size {
      (old self).is_sound_for((old @writer.entries)[i].reads)
    }

  claim if succeeds { result == is_sound and @unchecked_reads.is_empty() }
  claim if is_sound {
    succeeds and @was_only_checked(old self) and Engine.audit never called
  }

  claim if succeeds and not result { Engine.audit returned _ }

  if transaction.reads.all(seen => @cache.passes_at(seen.region))
      and @unchecked_reads.all(id => @cache.passes_at(id)) {
    @mark_reads_checked()
    return true
  }

  @audit()
  false
}

fn Engine.mark_reads_checked(edit self) {
  proved require every id in @unchecked_reads { not @cache.is_damaged_at(:region(id)) }

  @unchecked_reads.clear()
  @checked_entries = proof_only(@writer.entries.size)
}

// Whether it's as it was before, except for which reads have been checked.
spec fn Engine.was_only_checked(self, before: Engine) -> Bool {
  identical(self, Engine {
    ..before,
    unchecked_reads: @unchecked_reads,
    checked_entries: @checked_entries,
  })
}

// Takes a dropped order off the list without running it.
pub fn Engine.dismiss(edit self, number: Size) {
  _ = @commit(Transaction.new(), "", settles: number)
}

pub fn Engine.sync(edit self) { @writer.sync(@folder) }

// Plays the bug, by changing a page in memory behind the engine's back.
pub fn Engine.scribble(edit self, number: PageNumber, offset: Size, bytes: [u8]) {
  @load(number)
  @cache.scribble(number, offset, bytes)
}

pub fn Engine.is_checkpoint_due(self) -> Bool {
  @cache.pages.size > @limits.cached_pages or @writer.added_size() > @limits.log_bytes
}

// Audits every page in memory, and repairs the store if one fails.
pub fn Engine.audit(edit self) {
  claim if succeeds {
    every part: Suspect { not @cache.is_damaged_at(part) }
  }

  claim if succeeds { @unchecked_reads.is_empty() }

  // Damage is only ever cleared by a replay of the log. Without any, it just marks reads checked.
  spec is_damaged = any part: Suspect { (old @cache).is_damaged_at(part) }
  claim if not is_damaged { succeeds and @was_only_checked(old self) }
  claim if is_damaged and succeeds { Engine.rebuild returned _ }
  claim before Engine.rebuild(_, contents, _) {
    last log.Writer.read_back returned found and identical(contents, found)
  }

  // If the log's batches read back as they were written, the replay is of all that was committed.
  claim every repair.replay(contents, _) returned replay {
    if contents.body == (old @writer).body() { replay.entries == old @writer.entries }
  }

  suspects = @cache.audit()
  if suspects.is_empty() { return @mark_reads_checked() }

  contents = @writer.read_back(@folder)
  @start_over(contents)
  @rebuild(contents, suspects)
}

// Opens both files again, and forgets the pages and all that was done to them since the checkpoint.
// So a repair begins just as the recovery after a crash does, with only the files to go by.
fn Engine.start_over(edit self, contents: log.Contents) {
  claim if succeeds { @writer.entries.is_empty() }

  @file.check_in_place(@folder)
  @file = data_file.open(@folder, contents.head.manifest)
  @writer = log.open(@folder, contents.head.generation, contents.size)

  @cache = Cache.new()
  @checkpoint_number = @next_number
  @unchecked_reads.clear()
  @checked_entries = proof_only(0)
}

pub fn Engine.checkpoint(edit self) {
  claim if succeeds { @writer.entries.is_empty() }
  claim if succeeds and not (old @writer.entries).is_empty() {
    Engine.save returned _ or Engine.rebuild returned _
  }

  claim before Engine.save(_) { Engine.audit returned _ }

  @audit()
  if @next_number != @checkpoint_number { @save() }

  // Pages only leave the cache here, just after an audit, so that no damage leaves unnoticed.
  if @cache.pages.size > @limits.cached_pages { @cache = Cache.new() }
}

fn Engine.save(edit self) {
  proved require @unchecked_reads.is_empty()
  claim if succeeds { checkpoint.save returned _ }
  claim before checkpoint.save(_, _, cache, next_number, listed) {
    identical(cache, old @cache)
      and next_number == old @next_number
      and every order: Dropped { listed.has(order) == (old @dropped).values().has(order) }
  }

  @writer = checkpoint.save(@folder, edit @file, @cache, @next_number, @dropped_orders(), @writer)
  @cache.mark_saved()
  @checkpoint_number = @next_number
  @checked_entries = proof_only(0)
}
