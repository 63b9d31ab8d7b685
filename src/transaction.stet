// A transaction in progress. Its writes wait here until it commits, so it's abandoned by dropping
// it. Its reads are noted, region by region, with the bytes that they saw.
import ./address { Patch, RegionId, Span }
import ./cache { Cache }
import ./page { region_size }

// The bytes of one region that the transaction has written.
type Draft = [u8?; region_size]

pub type Transaction {
  pub readonly reads: List<Patch> = [],
  pub readonly writes: List<Patch> = [],
  drafts: Map<RegionId, Draft> = Map(),
}

pub fn Transaction.new() -> Transaction { Transaction {} }

// Bytes that the transaction wrote itself don't come from the page, so they aren't noted as read.
pub fn Transaction.read(edit self, cache: Cache, span: Span) -> List<u8> {
  var result = List<u8>()
  span.each_region((region, start, end) => {
    draft = @drafts.get(region)
    var at = start
    while at < end {
      if draft is some(written) and written[at] is some(byte) {
        result.push(byte)
        at += 1
      } else {
        run_end = if draft is some(written) { next_written(written, at, end) } else { end }
        seen = cache.region(region)[at..run_end]
        @reads.push(Patch { region, start: at, bytes: seen })
        result.extend(seen)
        at = run_end
      }
    }
  })

  result
}

fn next_written(draft: Draft, start: Size, end: Size) -> Size {
  for at in start..end {
    if draft[at] is not none { return at }
  }

  end
}

pub fn Transaction.write(edit self, span: Span, bytes: [u8]) {
  require bytes.size == span.size

  var done = 0
  span.each_region((region, start, end) => {
    piece = bytes[done..done + end - start]
    edit draft = @drafts.get_or_insert(region, [none; region_size])
    for i, byte in piece { draft[start + i] = byte }
    @writes.push(Patch { region, start, bytes: piece })
    done += piece.size
  })
}
