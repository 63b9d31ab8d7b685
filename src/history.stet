// Terms for claims about what has happened since the last checkpoint. None of this is built.
import ./address { Patch, RegionId, byte_after }
import ./log { Entry }
import ./page { Page, PageNumber, region_size }

// Some or all of the pages, as a checkpoint left them.
pub spec data Checkpoint { pages: SpecMap<PageNumber, Page> }

pub spec fn Checkpoint.includes(self, part: Checkpoint) -> Bool {
  every number: PageNumber {
    if part.pages.has(number) { @pages.get(number) == part.pages.get(number) }
  }
}

// The byte that the checkpoint and these writes alone would leave in a place.
pub spec fn Checkpoint.byte(self, writes: [Patch], id: RegionId, at: Int) -> u8 {
  saved = if @pages.get(id.page) is some(held) and 0 <= at < region_size {
    held.region(id.index)[at]
  } else {
    0
  }

  byte_after(writes, id, at, saved)
}

pub spec fn Checkpoint.has_bytes(self, writes: [Patch], seen: Patch) -> Bool {
  every i in 0..seen.bytes.size { @byte(writes, seen.region, seen.start + i) == seen.bytes[i] }
}

pub spec data Scribble { page: PageNumber, offset: Int, size: Int }

pub spec fn is_scribbled(scribbles: [Scribble], id: RegionId) -> Bool {
  start = id.index * region_size
  any stray in scribbles {
    stray.page == id.page
      and stray.offset < start + region_size
      and start < stray.offset + stray.size
  }
}

pub spec fn writes_of(entries: [Entry]) -> [Patch] {
  last = entries.last() else return []
  writes_of(entries[..entries.size - 1]) + last.writes
}

// The transactions that a repair keeps and those that it drops, each in order.
pub spec data Verdict { kept: List<Entry>, dropped: List<Entry> }

// A transaction is kept if it read just what it would have, had only the kept ones run before it.
pub spec fn verdict(checkpoint: Checkpoint, entries: [Entry]) -> Verdict {
  last = entries.last() else return Verdict { kept: [], dropped: [] }
  before = verdict(checkpoint, entries[..entries.size - 1])
  if every seen in last.reads { checkpoint.has_bytes(writes_of(before.kept), seen) } {
    Verdict { ..before, kept: before.kept + [last] }
  } else {
    Verdict { ..before, dropped: before.dropped + [last] }
  }
}

// Whether each transaction is logged as reading what those before it left, outside the scribbles.
pub spec fn is_faithful(checkpoint: Checkpoint, entries: [Entry], scribbles: [Scribble]) -> Bool {
  every i, entry in entries {
    every seen in entry.reads {
      is_scribbled(scribbles, seen.region) or checkpoint.has_bytes(writes_of(entries[..i]), seen)
    }
  }
}
