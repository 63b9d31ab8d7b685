// A transaction in progress. Its writes wait here until it commits, so it's abandoned by dropping
// it. Its reads are noted, region by region, with the bytes that they saw.
import ./address { Patch, RegionId, Span, byte_after }
import ./cache { Cache }
import ./page { region_size }

// The bytes of one region that the transaction has written.
type Draft = [u8?; region_size]

pub type Transaction {
  pub readonly reads: List<Patch> = [],
  pub readonly writes: List<Patch> = [],
  drafts: Map<RegionId, Draft> = Map(),
}
  claim every id: RegionId {
    every at in 0..region_size { drafted(@drafts, id, at) == last_write(@writes, id, at) }
  }

spec fn drafted(drafts: Map<RegionId, Draft>, id: RegionId, at: Int) -> u8? {
  if drafts.get(id) is some(draft) and 0 <= at < region_size { draft[at] } else { none }
}

// The byte that these writes leave in a place, or none if they don't touch it.
pub spec fn last_write(writes: [Patch], id: RegionId, at: Int) -> u8? {
  claim every before: u8 { byte_after(writes, id, at, before) == (result else before) }

  last = writes.last() else return none
  if last.covers(id, at) { return last.bytes[at - last.start] }
  last_write(writes[..writes.size - 1], id, at)
}

pub spec fn writes_alike(first: [Patch], second: [Patch], id: RegionId) -> Bool {
  every at in 0..region_size { last_write(first, id, at) == last_write(second, id, at) }
}

pub fn Transaction.new() -> Transaction { Transaction {} }

// Whether a byte is the one that the transaction wrote there, or else one that it has noted as
// read.
spec fn Transaction.accounts_for(self, id: RegionId, at: Int, byte: u8) -> Bool {
  if last_write(@writes, id, at) is some(own) { return byte == own }
  any seen in @reads { seen.covers(id, at) and seen.bytes[at - seen.start] == byte }
}

pub spec fn Transaction.accounts_for_all(self, span: Span, bytes: [u8]) -> Bool {
  bytes.size == span.size and every id: RegionId {
    every at in 0..region_size {
      if span.position_of(id, at) is some(position) { @accounts_for(id, at, bytes[position]) }
    }
  }
}

// Whether it's as it was before, except for more reads, which are of the cache's bytes.
pub spec fn Transaction.only_read(self, before: Transaction, cache: Cache) -> Bool {
  @writes == before.writes
    and before.reads.is_prefix_of(@reads)
    and every i in before.reads.size..@reads.size {
      cache.pages.has(@reads[i].region.page) and cache.has_bytes(@reads[i])
    }
}

// Bytes that the transaction wrote itself don't come from the page, so they aren't noted as read.
pub fn Transaction.read(edit self, cache: Cache, span: Span) -> List<u8> {
  claim @only_read(old self, cache)

  // No byte leaves the cache without being noted.
  claim @accounts_for_all(span, result)

  // Nothing else is noted, which could get it dropped for bytes that it never saw.
  claim every i in (old @reads).size..@reads.size { @took_from_page(span, @reads[i]) }

  var bytes = List<u8>()
  while bytes.size < span.size {
    invariant every id: RegionId {
      every at in 0..region_size {
        if span.position_of(id, at) is some(position) and position < bytes.size {
          @accounts_for(id, at, bytes[position])
        }
      }
    }

    (region, start, end) = span.piece_at(bytes.size)
    @read_run(cache, region, start, end, edit bytes)
  }

  bytes
}

spec fn Transaction.took_from_page(self, span: Span, seen: Patch) -> Bool {
  seen.bytes.size > 0 and every at in seen.start..seen.start + seen.bytes.size {
    span.position_of(seen.region, at) is not none and last_write(@writes, seen.region, at) is none
  }
}

// Reads from `start` for as long as the bytes are all its own, or all the page's.
fn Transaction.read_run(
  edit self,
  cache: Cache,
  region: RegionId,
  start: Size,
  end: Size,
  edit bytes: List<u8>,
) {
  require start < end <= region_size

  spec done = (old bytes).size
  claim @only_read(old self, cache) and (old bytes).is_prefix_of(bytes)
  claim 0 < bytes.size - done <= end - start
  claim every i in done..bytes.size { @accounts_for(region, start + i - done, bytes[i]) }
  claim every i in (old @reads).size..@reads.size {
    @reads[i].region == region
      and @reads[i].start == start
      and @reads[i].bytes.size == bytes.size - done
      and every at in start..start + bytes.size - done { last_write(@writes, region, at) is none }
  }

  draft = @drafts.get(region)
  if draft is some(written) and written[start] is not none {
    for at in start..end { bytes.push(written[at] else return) }
    return
  }

  run_end = if draft is some(written) { next_written(written, start, end) } else { end }
  seen = cache.region(region)[start..run_end]
  @reads.push(Patch { region, start, bytes: seen })
  bytes.extend(seen)
}

fn next_written(draft: Draft, start: Size, end: Size) -> Size {
  for at in start..end {
    if draft[at] is not none { return at }
  }

  end
}

// Whether its writes leave these bytes in the span, and what they did before everywhere else.
pub spec fn Transaction.has_written(self, before: Transaction, span: Span, bytes: [u8]) -> Bool {
  bytes.size == span.size and every id: RegionId {
    every at in 0..region_size {
      last_write(@writes, id, at)
        == if span.position_of(id, at) is some(position) {
          some(bytes[position])
        } else {
          last_write(before.writes, id, at)
        }
    }
  }
}

pub fn Transaction.write(edit self, span: Span, bytes: [u8]) {
  require bytes.size == span.size
  claim @reads == old @reads and @has_written(old self, span, bytes)

  var done = 0
  while done < span.size {
    invariant every id: RegionId {
      every at in 0..region_size {
        last_write(@writes, id, at)
          == if span.position_of(id, at) is some(position) and position < done {
            some(bytes[position])
          } else {
            last_write(old @writes, id, at)
          }
      }
    }

    (region, start, end) = span.piece_at(done)
    @add_write(Patch { region, start, bytes: bytes[done..done + end - start] })
    done += end - start
  }
}

fn Transaction.add_write(edit self, take write: Patch) {
  claim @reads == old @reads and @writes == old @writes + [old write]

  lay_over(edit @drafts.get_or_insert(write.region, [none; region_size]), write)
  @writes.push(write)
}

fn lay_over(edit draft: Draft, write: Patch) {
  claim every at in 0..region_size {
    draft[at]
      == if write.covers(write.region, at) {
        some(write.bytes[at - write.start])
      } else {
        (old draft)[at]
      }
  }

  for i, byte in write.bytes { draft[write.start + i] = byte }
}
