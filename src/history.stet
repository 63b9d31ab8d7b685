// Terms for claims about what has happened since the last checkpoint. None of this is built.
import ./address { Patch, RegionId, byte_after }
import ./log { Entry }
import ./page { Page, PageNumber, region_size }
import ./transaction { writes_alike }

// Some or all of the pages, as a checkpoint left them.
pub spec data Checkpoint { pages: SpecMap<PageNumber, Page> }

pub spec fn Checkpoint.includes(self, part: Checkpoint) -> Bool {
  every number: PageNumber {
    if part.pages.has(number) { @pages.get(number) == part.pages.get(number) }
  }
}

// The byte that the checkpoint and these writes alone would leave in a place.
pub spec fn Checkpoint.byte(self, writes: [Patch], id: RegionId, at: Int) -> u8 {
  saved = if @pages.get(id.page) is some(held) and 0 <= at < region_size {
    held.region(id.index)[at]
  } else {
    0
  }

  byte_after(writes, id, at, saved)
}

pub spec fn Checkpoint.has_bytes(self, writes: [Patch], seen: Patch) -> Bool {
  every i in 0..seen.bytes.size { @byte(writes, seen.region, seen.start + i) == seen.bytes[i] }
}

pub spec data Scribble { page: PageNumber, offset: Int, size: Int }

pub spec fn is_scribbled(scribbles: [Scribble], id: RegionId) -> Bool {
  start = id.index * region_size
  any stray in scribbles {
    stray.page == id.page
      and stray.offset < start + region_size
      and start < stray.offset + stray.size
  }
}

pub spec fn writes_of(entries: [Entry]) -> [Patch] {
  last = entries.last() else return []
  writes_of(entries[..entries.size - 1]) + last.writes
}

// Whether any of these reads was of a byte in this region that the writes don't leave there.
pub spec fn Checkpoint.is_misread(self, writes: [Patch], reads: [Patch], id: RegionId) -> Bool {
  any seen in reads { seen.region == id and not @has_bytes(writes, seen) }
}

// Whether a new try may take an entry's place after these writes. It has to read the right bytes,
// and may only write differently in the regions where the entry read wrong ones.
pub spec fn Checkpoint.allows(self, writes: [Patch], entry: Entry, again: Entry) -> Bool {
  again.number == entry.number
    and again.order == entry.order
    and (every seen in again.reads { @has_bytes(writes, seen) })
    and every id: RegionId {
      @is_misread(writes, entry.reads, id) or writes_alike(entry.writes, again.writes, id)
    }
}

// The transactions that a repair keeps and those that it drops, each in order. One that's adjusted
// is kept as its new try.
pub spec data Verdict { kept: List<Entry>, adjusted: Int, dropped: List<Entry> }

// A transaction is replayed if it read just what it would have, had only the kept ones run before
// it. Any other needs a new try that passed, and `retries` has that or none for each entry.
pub spec fn verdict(checkpoint: Checkpoint, entries: [Entry], retries: [Entry?]) -> Verdict {
  if entries.is_empty() or retries.is_empty() {
    return Verdict { kept: [], adjusted: 0, dropped: [] }
  }

  last = entries[entries.size - 1]
  before = verdict(checkpoint, entries[..entries.size - 1], retries[..retries.size - 1])
  writes = writes_of(before.kept)
  if every seen in last.reads { checkpoint.has_bytes(writes, seen) } {
    Verdict { ..before, kept: before.kept + [last] }
  } else if retries[retries.size - 1] is some(again) and checkpoint.allows(writes, last, again) {
    Verdict { ..before, kept: before.kept + [again], adjusted: before.adjusted + 1 }
  } else {
    Verdict { ..before, dropped: before.dropped + [last] }
  }
}

// Whether each transaction is logged as reading what those before it left, outside the scribbles.
pub spec fn is_faithful(checkpoint: Checkpoint, entries: [Entry], scribbles: [Scribble]) -> Bool {
  every i, entry in entries {
    every seen in entry.reads {
      is_scribbled(scribbles, seen.region) or checkpoint.has_bytes(writes_of(entries[..i]), seen)
    }
  }
}
