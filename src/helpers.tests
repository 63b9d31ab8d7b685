// Helpers for the tests of several modules.
import ./address { Patch, RegionId, Span }
import ./cache { Cache }
import ./page { Page }

pub fn blank_cache(page_count: Int) -> Cache {
  var cache = Cache.new()
  for number in 0..page_count { cache.add(u32(number), Page.blank(u32(number))) }
  cache
}

pub fn span(page: u32, offset: Size, size: Size) -> Span { Span { page, offset, size } }

pub fn patch(page: u32, offset: Size, bytes: [u8]) -> Patch {
  Patch { region: RegionId { page, index: offset / 64 }, start: offset % 64, bytes }
}
