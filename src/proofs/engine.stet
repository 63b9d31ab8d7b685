// Shows that a repair keeps the spec's rules, whatever the engine has done since its checkpoint.
part of engine

// This holds of any engine, and of any replay of its entries over the same checkpoint, by what
// their types claim.
pub proof fn repair_keeps_the_rules(engine: Engine, replay: repair.Replay, saved: Checkpoint) {
  require replay.entries == engine.writer.entries
  require saved.includes(engine.cache.saved) and saved.includes(replay.clean.saved)

  spec kept = replay.outcome.kept
  spec dropped = replay.outcome.dropped

  // Each committed transaction is either kept or listed, and not both.
  claim every entry in engine.writer.entries {
    kept.has(entry)
      != any order in replay.dropped { order.number == entry.number and order.order == entry.order }
  }

  // It's dropped only if it read a region that was scribbled on, or that an earlier dropped one
  // wrote.
  claim only_tainted(dropped, engine.cache.scribbles)

  // The pages are just what the kept ones would have made by themselves...
  claim every id: RegionId {
    every at in 0..region_size {
      if replay.clean.pages.has(id.page) {
        replay.clean.byte(id, at) == saved.byte(writes_of(kept), id, at)
      }
    }
  }

  // ...since none of those read a byte that it wouldn't have then.
  claim is_faithful(saved, kept, [])

  only_the_tainted_are_dropped(saved, engine.writer.entries, engine.cache.scribbles)
  each_has_one_verdict(saved, engine.writer.entries, engine.checkpoint_number)
  the_kept_are_faithful(saved, engine.writer.entries)
}

spec fn has_written(entries: [Entry], id: RegionId) -> Bool {
  any entry in entries {
    any write in entry.writes { write.region == id }
  }
}

spec fn only_tainted(dropped: [Entry], scribbles: [Scribble]) -> Bool {
  every i, entry in dropped {
    any seen in entry.reads {
      is_scribbled(scribbles, seen.region) or has_written(dropped[..i], seen.region)
    }
  }
}

proof fn only_the_tainted_are_dropped(saved: Checkpoint, entries: [Entry], scribbles: [Scribble]) {
  require is_faithful(saved, entries, scribbles)
  claim only_tainted(verdict(saved, entries).dropped, scribbles)

  if entries.last() is some(last) {
    earlier = entries[..entries.size - 1]
    before = verdict(saved, earlier)
    only_the_tainted_are_dropped(saved, earlier, scribbles)
    prove every seen in last.reads {
      is_scribbled(scribbles, seen.region)
        or has_written(before.dropped, seen.region)
        or saved.has_bytes(writes_of(before.kept), seen)
    } by {
      drops_only_change_what_they_wrote(saved, earlier, seen.region)
    }
  }
}

proof fn drops_only_change_what_they_wrote(saved: Checkpoint, entries: [Entry], id: RegionId) {
  claim has_written(verdict(saved, entries).dropped, id) or every at in 0..region_size {
    saved.byte(writes_of(entries), id, at)
      == saved.byte(writes_of(verdict(saved, entries).kept), id, at)
  }

  if entries.size > 0 {
    drops_only_change_what_they_wrote(saved, entries[..entries.size - 1], id)
  }
}

proof fn each_has_one_verdict(saved: Checkpoint, entries: [Entry], first_number: Int) {
  require every i, entry in entries { entry.number == first_number + i }

  spec outcome = verdict(saved, entries)
  claim every entry in entries { outcome.kept.has(entry) or outcome.dropped.has(entry) }
  claim every entry in outcome.kept { entry.number < first_number + entries.size }
  claim every entry in outcome.dropped {
    entry.number < first_number + entries.size
      and every other in outcome.kept { other.number != entry.number }
  }

  if entries.size > 0 {
    each_has_one_verdict(saved, entries[..entries.size - 1], first_number)
  }
}

proof fn the_kept_are_faithful(saved: Checkpoint, entries: [Entry]) {
  claim is_faithful(saved, verdict(saved, entries).kept, [])

  if entries.size > 0 { the_kept_are_faithful(saved, entries[..entries.size - 1]) }
}
