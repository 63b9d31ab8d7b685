// Decides which transactions survive, as the log is replayed over a clean checkpoint.
//
// A transaction depends on nothing but the bytes that it read, and the log has those. If the clean
// pages have the same bytes at its turn, its writes are right, and they're made again. If not, it
// read stray bytes or something that a dropped transaction wrote, and it's dropped too.
//
// This needs no record of what an audit found. So it gives the same answer if it's interrupted and
// begun again, or if the process died before any audit ran.
import ./address { Patch, RegionId, byte_after }
import ./cache { Cache }
import ./log { Dropped, Entry }
import ./page { AuditFailed, region_size }

part proofs/repair

pub type Replay {
  pub readonly dropped: List<Dropped> = [],
  // The latest dropped transaction to write each region. This only serves to explain a drop.
  dropped_writers: Map<RegionId, Size> = Map(),
}

pub fn Replay.new() -> Replay { Replay {} }

// Whether the entry read a byte that the clean pages don't have there.
spec fn read_wrong_byte(clean: Cache, entry: Entry) -> Bool {
  any seen in entry.reads { not clean.has_bytes(seen) }
}

fn still_holds(clean: Cache, seen: Patch) -> Bool {
  claim result == clean.has_bytes(seen)

  clean.region(seen.region)[seen.start..seen.start + seen.bytes.size] == seen.bytes
}

// Makes the entry's writes or drops it. `clean` has to hold the pages that it touched.
pub fn Replay.step(edit self, edit clean: Cache, entry: Entry) {
  claim if read_wrong_byte(old clean, entry) {
    succeeds
      and identical(clean, old clean)
      and @dropped.size == old @dropped.size + 1
      and @dropped[..old @dropped.size] == old @dropped
      and @dropped.last() is some(added)
      and added.number == entry.number
      and added.order == entry.order
  } else {
    @dropped == old @dropped
  }

  claim if succeeds and not read_wrong_byte(old clean, entry) {
    every id: RegionId {
      every at in 0..region_size {
        clean.byte(id, at) == byte_after(entry.writes, id, at, (old clean).byte(id, at))
      }
    }
  }

  claim if fails {
    any write in entry.writes { not (old clean).is_sound_at(write.region) }
  }

  if entry.reads.first_where(seen => not still_holds(clean, seen)) is some(bad) {
    @drop(entry, bad.region)
  } else if not clean.apply(entry.writes) {
    fail AuditFailed {}
  }
}

fn Replay.drop(edit self, entry: Entry, region: RegionId) {
  after = @dropped_writers.get(region)
  @dropped.push(Dropped { number: entry.number, order: entry.order, region, after })
  for write in entry.writes { @dropped_writers[write.region] = entry.number }
}
