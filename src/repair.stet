// Decides which transactions survive, as the log is replayed over a clean checkpoint.
//
// A transaction depends on nothing but the bytes that it read, and the log has those. If the clean
// pages have the same bytes at its turn, its writes are right, and they're made again. If not, it
// read stray bytes or something that they changed, and its steps are tried again on the clean
// pages. It's adjusted if they all pass, and otherwise it's dropped.
//
// This needs no record of what an audit found. So it gives the same answer if it's interrupted and
// begun again, or if the process died before any audit ran.
import ./address { Patch, RegionId, byte_after }
import ./cache { Cache }
import ./data_file { DataFile }
import ./history { Checkpoint, Verdict, verdict, writes_of }
import ./log { Contents, Dropped, Entry, LogDamaged, encoded, spells }
import ./page { AuditFailed, PageNumber, region_size }
import ./retry { is_contained, retry }
import ./transaction { Transaction }

part proofs/repair

pub type Replay {
  pub readonly clean: Cache = Cache.new(),
  pub readonly first_number: Size,
  pub readonly next_number: Size,
  pub readonly adjusted: Size = 0,
  pub readonly dropped: List<Dropped> = [],
  // The latest dropped transaction to write each region. This only serves to explain a drop.
  dropped_writers: Map<RegionId, Size> = Map(),
  // The orders from before the checkpoint that were reentered or dismissed.
  settled: Set<Size> = Set(),
  // Only proofs have these: the entries that it has been given, the new try of each that it
  // adjusted, and what it made of them.
  pub readonly entries: ProofOnly<List<Entry>> = proof_only([]),
  pub readonly retries: ProofOnly<List<Entry?>> = proof_only([]),
  pub readonly outcome: ProofOnly<Verdict> =
    proof_only(Verdict { kept: [], adjusted: 0, dropped: [] }),
}
  // No transaction is skipped, repeated or out of turn.
  claim @next_number == @first_number + @entries.size
  claim every i, entry in @entries { entry.number == @first_number + i }

  // Given those new tries, it keeps and drops just the right ones, whatever the pages that it
  // hasn't loaded hold.
  claim @retries.size == @entries.size
  claim every checkpoint: Checkpoint {
    if checkpoint.includes(@clean.saved) { @outcome == verdict(checkpoint, @entries, @retries) }
  }

  // The pages have had the kept ones' writes and nothing else, and each of the rest is reported.
  claim @clean.writes == writes_of(@outcome.kept) and @clean.scribbles.is_empty()
  claim @adjusted == @outcome.adjusted and @dropped.size == @outcome.dropped.size
  claim every i, entry in @outcome.dropped {
    @dropped[i].number == entry.number and @dropped[i].order == entry.order
  }
  claim every number: Size { @settled.has(number) == is_settled(@entries, number) }

pub spec fn is_settled(entries: [Entry], number: Size) -> Bool {
  any entry in entries { entry.settles == number }
}

// Replays a log's entries over its checkpoint, which has to be in the data file.
pub fn replay(contents: Contents, file: DataFile) -> Replay {
  // It's given every entry that the log has, in order.
  claim every logged: List<Entry> {
    if succeeds and spells(contents.body, logged) { result.entries == logged }
  }

  claim if succeeds { result.first_number == contents.head.next_number }

  var replay = Replay.new(contents.head.next_number), at = 0
  while at < contents.body.size {
    invariant every logged: List<Entry> {
      if spells(contents.body, logged) {
        replay.entries.size <= logged.size
          and replay.entries == logged[..replay.entries.size]
          and at == encoded(logged[..replay.entries.size]).size
      }
    }

    entry = contents.next_entry(edit at)
    for done, seen in entry.reads {
      invariant every earlier in entry.reads[..done] { replay.clean.pages.has(earlier.region.page) }

      replay.load(file, seen.region.page)
    }

    for write in entry.writes { replay.load(file, write.region.page) }
    replay.step(entry)
  }

  prove every logged: List<Entry> {
    if spells(contents.body, logged) { replay.entries == logged }
  } by {
    if spells(contents.body, logged) { log.splits_at(logged, replay.entries.size) }
  }

  replay
}

fn Replay.new(first_number: Size) -> Replay { Replay { first_number, next_number: first_number } }

fn Replay.load(edit self, file: DataFile, number: PageNumber) {
  claim @entries == old @entries and @first_number == old @first_number
  claim if succeeds { @clean.pages.has(number) }
  claim every other, _ in (old @clean).pages { @clean.pages.has(other) }

  if not @clean.pages.has(number) { @clean.add(number, file.read(number)) }
}

pub spec fn Replay.is_listed(self, earlier: [Dropped], order: Dropped) -> Bool {
  @dropped.has(order) or (earlier.has(order) and not is_settled(@entries, order.number))
}

// Returns the orders that now need reentering, given those that did at the checkpoint. If a
// reentered order is dropped again, it's listed under its new number alone.
pub fn Replay.listed(self, earlier: [Dropped]) -> List<Dropped> {
  claim every order: Dropped { result.has(order) == @is_listed(earlier, order) }

  earlier.filter(order => not @settled.has(order.number)) + @dropped
}

// Returns how many entries were kept just as they were logged.
pub fn Replay.replayed(self) -> Size { @next_number - @first_number - @adjusted - @dropped.size }

pub fn Replay.into_cache(take self) -> Cache { take @clean }

// What becomes of an entry. It's replayed if it read no wrong byte, and otherwise a Retry decides.
type Fate = replayed | adjusted(Transaction) | dropped(cause: RegionId, shown: Text)

// Replays, adjusts or drops the entry. The pages that it touched have to be loaded.
fn Replay.step(edit self, entry: Entry) {
  proved require every seen in entry.reads { @clean.pages.has(seen.region.page) }

  spec is_next = entry.number == old @next_number
  claim if succeeds { @entries == old @entries + [entry] }
  claim @first_number == old @first_number

  // It's tried again just if it read a wrong byte, and that try decides what becomes of it.
  claim before retry(tried, clean) { tried == entry and identical(clean, old @clean) }
  claim (retry called) == (is_next and read_wrong_byte(old @clean, entry))

  claim if last retry returned :dropped(cause, shown) {
    succeeds
      and identical(@clean, old @clean)
      and @dropped.size == old @dropped.size + 1
      and @dropped[..old @dropped.size] == old @dropped
      and @dropped.last() is some(added)
      and added.number == entry.number
      and added.order == entry.order
      and added.region == cause
      and added.shown == shown
  } else {
    @dropped == old @dropped
  }

  claim if succeeds and not read_wrong_byte(old @clean, entry) {
    has_had(@clean, old @clean, entry.writes)
  }

  claim if succeeds and last retry returned :adjusted(again) {
    has_had(@clean, old @clean, again.writes)
  }

  claim if fails {
    not is_next
      or retry failed _
      or (last retry returned :adjusted(again) and hits_damage(old @clean, again.writes))
      or (retry never called and hits_damage(old @clean, entry.writes))
  }

  if entry.number != @next_number { fail LogDamaged {} }

  fate = judge(entry, @clean)
  proof fate_gives_verdict(self, entry, fate)

  match fate {
    :replayed => make_writes(edit @clean, entry.writes)
    :adjusted(again) => {
      make_writes(edit @clean, again.writes)
      @adjusted += 1
    }
    :dropped(region, shown) => {
      after = @dropped_writers.get(region)
      @dropped.push(Dropped { number: entry.number, order: entry.order, region, after, shown })
      for write in entry.writes { @dropped_writers[write.region] = entry.number }
    }
  }

  if entry.settles is some(number) { @settled.add(number) }
  @next_number += 1

  @entries = proof_only(@entries + [entry])
  @retries = proof_only(@retries + [new_try(entry, fate)])
  @outcome = proof_only(outcome_after(@outcome, entry, fate))
}

fn judge(entry: Entry, clean: Cache) -> Fate {
  if entry.reads.all(seen => still_holds(clean, seen)) { return :replayed }

  match retry(entry, clean) {
    :adjusted(again) => :adjusted(again)
    :dropped(cause, shown) => :dropped(cause, shown)
  }
}

fn still_holds(clean: Cache, seen: Patch) -> Bool {
  claim result == clean.has_bytes(seen) and clean.pages.has(seen.region.page)

  clean.region(seen.region)[seen.start..seen.start + seen.bytes.size] == seen.bytes
}

fn make_writes(edit clean: Cache, writes: [Patch]) {
  if not clean.apply(writes) { fail AuditFailed {} }
}
