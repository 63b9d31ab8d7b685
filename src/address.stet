// Ways to name bytes in the store.
import bytes { Bytes }
import ./page { PageNumber, RegionIndex, image_size, region_size, trailer_at, usable_size }

// A run of bytes in one page, as a caller names it.
pub data Span { page: PageNumber, offset: Size, size: Size }
  where size >= 1 and offset + size <= usable_size

pub data RegionId { page: PageNumber, index: RegionIndex }

pub RegionId is Bytes

pub RegionId is Shown {
  fn text(self) -> Text {
    first = @index * region_size
    "{@page}:{first}-{first + region_size - 1}"
  }
}

// A part of a page that fails its audit. A region's checksum counts as part of that region.
pub type Suspect = region(RegionId) | trailer(PageNumber)

pub Suspect is Shown {
  fn text(self) -> Text {
    match self {
      :region(id) => "{id}"
      :trailer(number) => "{number}:{trailer_at}-{image_size - 1}"
    }
  }
}

pub fn Suspect.page(self) -> PageNumber {
  match self {
    :region(id) => id.page
    :trailer(number) => number
  }
}

// Some bytes of one region, which a transaction read or wrote.
pub data Patch { region: RegionId, start: Size, bytes: List<u8> }
  where start + bytes.size <= region_size

pub fn Patch.has_place_of(self, other: Patch) -> Bool {
  @region == other.region and @start == other.start and @bytes.size == other.bytes.size
}

pub spec fn Patch.covers(self, id: RegionId, at: Int) -> Bool {
  @region == id and @start <= at < @start + @bytes.size
}

pub fn Span.is_in_one_region(self) -> Bool { @offset % region_size + @size <= region_size }

// Where a region's byte comes in the span, if it's one of the span's.
pub spec fn Span.position_of(self, id: RegionId, at: Int) -> Int? {
  position = id.index * region_size + at - @offset
  if id.page == @page and 0 <= at < region_size and 0 <= position < @size { position } else { none }
}

// Returns the region that has the span's byte at `position`, and the range that's left of it there.
pub fn Span.piece_at(self, position: Size) -> (RegionId, Size, Size) {
  require position < @size

  index = (@offset + position) / region_size
  base = index * region_size
  (
    RegionId { page: @page, index },
    @offset + position - base,
    min(@offset + @size - base, region_size),
  )
}

// The value of a region's byte once these writes are made, if it was `before`.
pub spec fn byte_after(writes: [Patch], id: RegionId, at: Int, before: u8) -> u8 {
  claim result == before or any write in writes { write.region == id }

  last = writes.last() else return before
  if last.covers(id, at) { return last.bytes[at - last.start] }

  byte_after(writes[..writes.size - 1], id, at, before)
}

pub proof fn writes_follow_on(first: [Patch], second: [Patch], id: RegionId, at: Int, before: u8) {
  about byte_after(first + second, id, at, before)
  claim byte_after(first + second, id, at, before)
    == byte_after(second, id, at, byte_after(first, id, at, before))

  if second.size > 0 {
    writes_follow_on(first, second[..second.size - 1], id, at, before)
  }
}
