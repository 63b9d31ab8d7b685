// The terms of `Replay.step`'s claims, and why each step keeps the claims of a Replay.
part of repair

// Whether the entry read a byte that the clean pages don't have there.
spec fn read_wrong_byte(clean: Cache, entry: Entry) -> Bool {
  any seen in entry.reads { not clean.has_bytes(seen) }
}

// Whether the pages are what these writes make of those before.
spec fn has_had(clean: Cache, before: Cache, writes: [Patch]) -> Bool {
  every id: RegionId {
    every at in 0..region_size {
      clean.byte(id, at) == byte_after(writes, id, at, before.byte(id, at))
    }
  }
}

spec fn hits_damage(clean: Cache, writes: [Patch]) -> Bool {
  any write in writes { not clean.is_sound_at(write.region) }
}

// What takes the entry's place, if it's adjusted.
spec fn new_try(entry: Entry, fate: Fate) -> Entry? {
  :adjusted(again) = fate else return none
  Entry { ..entry, reads: again.reads, writes: again.writes }
}

spec fn outcome_after(before: Verdict, entry: Entry, fate: Fate) -> Verdict {
  if fate is :replayed {
    Verdict { ..before, kept: before.kept + [entry] }
  } else if new_try(entry, fate) is some(again) {
    Verdict { ..before, kept: before.kept + [again], adjusted: before.adjusted + 1 }
  } else {
    Verdict { ..before, dropped: before.dropped + [entry] }
  }
}

// A fate that's judged by the loaded pages is right for any checkpoint that they came from.
proof fn fate_gives_verdict(replay: Replay, entry: Entry, fate: Fate) {
  spec clean = replay.clean

  require every seen in entry.reads { clean.pages.has(seen.region.page) }
  require (fate is not :replayed) == read_wrong_byte(clean, entry)
  require if fate is :adjusted(again) {
    clean.holds_all(again.reads) and is_contained(clean, entry.reads, entry.writes, again.writes)
  }

  claim every checkpoint: Checkpoint {
    if checkpoint.includes(clean.saved) {
      verdict(checkpoint, replay.entries + [entry], replay.retries + [new_try(entry, fate)])
        == outcome_after(replay.outcome, entry, fate)
    }
  }

  prove every checkpoint: Checkpoint {
    if checkpoint.includes(clean.saved) and new_try(entry, fate) is some(again) {
      checkpoint.allows(clean.writes, entry, again)
    }
  }
}
