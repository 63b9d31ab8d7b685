// Ways to name bytes in the store.
import bytes { Bytes }
import ./page { PageNumber, RegionIndex, image_size, region_size, trailer_at, usable_size }

// A run of bytes in one page, as a caller names it.
pub data Span { page: PageNumber, offset: Size, size: Size }
  where size >= 1 and offset + size <= usable_size

pub data RegionId { page: PageNumber, index: RegionIndex }

pub RegionId is Bytes

pub RegionId is Shown {
  fn text(self) -> Text {
    first = @index * region_size
    "{@page}:{first}-{first + region_size - 1}"
  }
}

// A part of a page that fails its audit. A region's checksum counts as part of that region.
pub type Suspect = region(RegionId) | trailer(PageNumber)

pub Suspect is Shown {
  fn text(self) -> Text {
    match self {
      :region(id) => "{id}"
      :trailer(number) => "{number}:{trailer_at}-{image_size - 1}"
    }
  }
}

pub fn Suspect.page(self) -> PageNumber {
  match self {
    :region(id) => id.page
    :trailer(number) => number
  }
}

// Some bytes of one region, which a transaction read or wrote.
pub data Patch { region: RegionId, start: Size, bytes: List<u8> }
  where start + bytes.size <= region_size

// Calls `visit` with each region that the span touches, and the range that it covers there.
pub fn Span.each_region(self, visit: fn(RegionId, Size, Size)) {
  end = @offset + @size
  for index in @offset / region_size..end.ceil_div(region_size) {
    base = index * region_size
    visit(RegionId { page: @page, index }, max(@offset - base, 0), min(end - base, region_size))
  }
}

// The value of a region's byte once these writes are made, if it was `before`.
pub spec fn byte_after(writes: [Patch], id: RegionId, at: Int, before: u8) -> u8 {
  last = writes.last() else return before
  if last.region == id and last.start <= at < last.start + last.bytes.size {
    return last.bytes[at - last.start]
  }

  byte_after(writes[..writes.size - 1], id, at, before)
}
