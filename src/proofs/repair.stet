// Shows that the rule by which `Replay.step` drops a transaction is within the spec's, whatever has
// happened since the checkpoint.
part of repair

spec type Event = scribble(Patch) | kept(Entry) | dropped(Entry)

// A byte as the transactions saw it: every event took effect.
spec fn live_byte(checkpoint: Cache, history: [Event], id: RegionId, at: Int) -> u8 {
  last = history.last() else return checkpoint.byte(id, at)
  before = live_byte(checkpoint, history[..history.size - 1], id, at)
  match last {
    :scribble(stray) => byte_after([stray], id, at, before)
    :kept(entry) | :dropped(entry) => byte_after(entry.writes, id, at, before)
  }
}

// A byte as the replay has it: only the kept transactions took effect, as `Replay.step` claims.
spec fn clean_byte(checkpoint: Cache, history: [Event], id: RegionId, at: Int) -> u8 {
  last = history.last() else return checkpoint.byte(id, at)
  before = clean_byte(checkpoint, history[..history.size - 1], id, at)
  if last is :kept(entry) { byte_after(entry.writes, id, at, before) } else { before }
}

// Whether a region was scribbled on, or written by a dropped transaction.
spec fn is_tainted(history: [Event], id: RegionId) -> Bool {
  last = history.last() else return false
  is_tainted(history[..history.size - 1], id) or match last {
    :scribble(stray) => stray.region == id
    :kept(_) => false
    :dropped(entry) => any write in entry.writes { write.region == id }
  }
}

// A transaction that ran after `history` is dropped only if it read a tainted region.
pub proof fn only_the_tainted_are_dropped(
  checkpoint: Cache,
  history: [Event],
  clean: Cache,
  entry: Entry,
) {
  require every seen in entry.reads {
    every i in 0..seen.bytes.size {
      seen.bytes[i] == live_byte(checkpoint, history, seen.region, seen.start + i)
        and clean.byte(seen.region, seen.start + i)
          == clean_byte(checkpoint, history, seen.region, seen.start + i)
    }
  }

  claim if read_wrong_byte(clean, entry) {
    any seen in entry.reads { is_tainted(history, seen.region) }
  }

  prove every seen in entry.reads { is_tainted(history, seen.region) or clean.has_bytes(seen) } by {
    prove every i in 0..seen.bytes.size {
      is_tainted(history, seen.region) or clean.byte(seen.region, seen.start + i) == seen.bytes[i]
    } by {
      damage_stays_in_tainted_regions(checkpoint, history, seen.region, seen.start + i)
    }
  }
}

proof fn damage_stays_in_tainted_regions(
  checkpoint: Cache,
  history: [Event],
  id: RegionId,
  at: Int,
) {
  claim is_tainted(history, id)
    or live_byte(checkpoint, history, id, at) == clean_byte(checkpoint, history, id, at)

  if history.last() is some(last) {
    earlier = history[..history.size - 1]
    damage_stays_in_tainted_regions(checkpoint, earlier, id, at)
    before = live_byte(checkpoint, earlier, id, at)
    match last {
      :scribble(stray) => writes_stay_in_their_regions([stray], id, at, before)
      :kept(_) => {}
      :dropped(entry) => writes_stay_in_their_regions(entry.writes, id, at, before)
    }
  }
}

proof fn writes_stay_in_their_regions(writes: [Patch], id: RegionId, at: Int, before: u8) {
  claim byte_after(writes, id, at, before) == before or any write in writes { write.region == id }

  if writes.size > 0 {
    writes_stay_in_their_regions(writes[..writes.size - 1], id, at, before)
  }
}
