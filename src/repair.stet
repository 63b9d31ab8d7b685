// Decides which transactions survive, as the log is replayed over a clean checkpoint.
//
// A transaction depends on nothing but the bytes that it read, and the log has those. If the clean
// pages have the same bytes at its turn, its writes are right, and they're made again. If not, it
// read stray bytes or something that a dropped transaction wrote, and it's dropped too.
//
// This needs no record of what an audit found. So it gives the same answer if it's interrupted and
// begun again, or if the process died before any audit ran.
import ./address { Patch, RegionId }
import ./cache { Cache }
import ./log { Dropped, Entry }
import ./page { AuditFailed }

pub type Replay {
  pub readonly dropped: List<Dropped> = [],
  // The latest dropped transaction to write each region. This only serves to explain a drop.
  dropped_writers: Map<RegionId, Size> = Map(),
}

pub fn Replay.new() -> Replay { Replay {} }

fn still_holds(clean: Cache, seen: Patch) -> Bool {
  clean.region(seen.region)[seen.start..seen.start + seen.bytes.size] == seen.bytes
}

// Makes the entry's writes or drops it. `clean` has to hold the pages that it touched.
pub fn Replay.step(edit self, edit clean: Cache, entry: Entry) {
  if entry.reads.first_where(seen => not still_holds(clean, seen)) is some(bad) {
    @drop(entry, bad.region)
  } else if not clean.apply(entry.writes) {
    fail AuditFailed {}
  }
}

fn Replay.drop(edit self, entry: Entry, region: RegionId) {
  after = @dropped_writers.get(region)
  @dropped.push(Dropped { number: entry.number, order: entry.order, region, after })
  for write in entry.writes { @dropped_writers[write.region] = entry.number }
}
