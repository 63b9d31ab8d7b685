// Shows that a repair keeps the spec's rules, whatever the engine has done since its checkpoint.
part of engine

// This holds of any engine, and of any replay of its entries over the same checkpoint, by what
// their types claim.
pub proof fn repair_keeps_the_rules(engine: Engine, replay: repair.Replay, saved: Checkpoint) {
  require replay.entries == engine.writer.entries
  require saved.includes(engine.cache.saved) and saved.includes(replay.clean.saved)

  spec kept = replay.outcome.kept
  spec dropped = replay.outcome.dropped

  // Each committed transaction is either kept (replayed or adjusted) or listed, and not both.
  claim every entry in engine.writer.entries {
    is_among(kept, entry)
      != any order in replay.dropped { order.number == entry.number and order.order == entry.order }
  }

  // It's dropped only if it read a region that was scribbled on, or that an earlier dropped one
  // wrote.
  claim only_tainted(dropped, engine.cache.scribbles)

  // The pages are just what the kept ones would have made by themselves...
  claim every id: RegionId {
    every at in 0..region_size {
      if replay.clean.pages.has(id.page) {
        replay.clean.byte(id, at) == saved.byte(writes_of(kept), id, at)
      }
    }
  }

  // ...since none of those read a byte that it wouldn't have then.
  claim is_faithful(saved, kept, [])

  only_the_tainted_are_dropped(saved, replay.entries, replay.retries, engine.cache.scribbles)
  each_has_one_verdict(saved, replay.entries, replay.retries, engine.checkpoint_number)
  the_kept_are_faithful(saved, replay.entries, replay.retries)
}

// Whether the entry, or a new try of it, is one of these.
spec fn is_among(kept: [Entry], entry: Entry) -> Bool {
  any other in kept { other.number == entry.number and other.order == entry.order }
}

spec fn has_written(entries: [Entry], id: RegionId) -> Bool {
  any entry in entries {
    any write in entry.writes { write.region == id }
  }
}

spec fn only_tainted(dropped: [Entry], scribbles: [Scribble]) -> Bool {
  every i, entry in dropped {
    any seen in entry.reads {
      is_scribbled(scribbles, seen.region) or has_written(dropped[..i], seen.region)
    }
  }
}

proof fn only_the_tainted_are_dropped(
  saved: Checkpoint,
  entries: [Entry],
  retries: [Entry?],
  scribbles: [Scribble],
) {
  require retries.size == entries.size and is_faithful(saved, entries, scribbles)
  claim only_tainted(verdict(saved, entries, retries).dropped, scribbles)

  if entries.last() is some(last) {
    (earlier, tried) = (entries[..entries.size - 1], retries[..retries.size - 1])
    before = verdict(saved, earlier, tried)
    only_the_tainted_are_dropped(saved, earlier, tried, scribbles)
    prove every seen in last.reads {
      is_scribbled(scribbles, seen.region)
        or has_written(before.dropped, seen.region)
        or saved.has_bytes(writes_of(before.kept), seen)
    } by {
      only_tainted_regions_change(saved, earlier, tried, scribbles, seen.region)
    }
  }
}

// An adjusted transaction only changes a region that it misread, which was tainted already.
proof fn only_tainted_regions_change(
  saved: Checkpoint,
  entries: [Entry],
  retries: [Entry?],
  scribbles: [Scribble],
  id: RegionId,
) {
  require retries.size == entries.size and is_faithful(saved, entries, scribbles)

  spec outcome = verdict(saved, entries, retries)
  claim is_scribbled(scribbles, id)
    or has_written(outcome.dropped, id)
    or every at in 0..region_size {
      saved.byte(writes_of(entries), id, at) == saved.byte(writes_of(outcome.kept), id, at)
    }

  if entries.last() is some(last) {
    (earlier, tried) = (entries[..entries.size - 1], retries[..retries.size - 1])
    before = verdict(saved, earlier, tried)
    only_tainted_regions_change(saved, earlier, tried, scribbles, id)
    prove is_scribbled(scribbles, id)
      or has_written(before.dropped, id)
      or not saved.is_misread(writes_of(before.kept), last.reads, id)
  }
}

proof fn each_has_one_verdict(
  saved: Checkpoint,
  entries: [Entry],
  retries: [Entry?],
  first_number: Int,
) {
  require retries.size == entries.size
  require every i, entry in entries { entry.number == first_number + i }

  spec outcome = verdict(saved, entries, retries)
  claim every entry in entries { is_among(outcome.kept, entry) or outcome.dropped.has(entry) }
  claim every entry in outcome.kept { entry.number < first_number + entries.size }
  claim every entry in outcome.dropped {
    entry.number < first_number + entries.size
      and every other in outcome.kept { other.number != entry.number }
  }

  if entries.size > 0 {
    each_has_one_verdict(
      saved,
      entries[..entries.size - 1],
      retries[..retries.size - 1],
      first_number,
    )
  }
}

proof fn the_kept_are_faithful(saved: Checkpoint, entries: [Entry], retries: [Entry?]) {
  require retries.size == entries.size
  claim is_faithful(saved, verdict(saved, entries, retries).kept, [])

  if entries.size > 0 {
    the_kept_are_faithful(saved, entries[..entries.size - 1], retries[..retries.size - 1])
  }
}
