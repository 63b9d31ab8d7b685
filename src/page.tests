fn failing_regions(page: Page) -> List<Int> {
  var failing = List<Int>()
  for index in 0..regions_per_page {
    if not page.is_sound_at(index) { failing.push(index) }
  }

  failing
}

test "a page that only had proper writes passes its audit" (writes: List<(RegionIndex, u8, u16)>) {
  var page = Page.blank(7)
  for (index, position, value) in writes {
    start = Int(position) % (region_size - 1)
    page.write(index, start, value.le_bytes())
    expect page.region(index).le16(start) == value
  }

  expect passes_audit(page.image, 7)
  expect Page.from_image(page.image, 7) == page
}

test "a flipped bit anywhere fails just its own region" {
  for offset in 0..usable_size by 7 {
    var page = Page.blank(0)
    page.scribble(offset, [u8(1) << (offset % 8)])
    expect failing_regions(page) == [offset / region_size]
    expect not passes_audit(page.image, 0)
  }
}

test "a scribble across a boundary fails both regions, and a write elsewhere hides neither" {
  var page = Page.blank(0)
  page.scribble(126, "oops")
  page.write(3, 0, "fine")
  expect failing_regions(page) == [1, 2]
}

// A piece of another good page, which is copied to the same place in this one.
type StrayCopy = region(RegionIndex) | checksum(RegionIndex) | all_regions | all_checksums | whole

fn page_after(writes: [(RegionIndex, u8)]) -> Page {
  var page = Page.blank(7)
  for (index, value) in writes { page.write(index, 0, [value]) }
  page
}

test "stray copies from a good page fail just the regions that they change, and aren't saved" (
  ours: List<(RegionIndex, u8)>,
  theirs: List<(RegionIndex, u8)>,
  copies: List<StrayCopy>,
) {
  (proper, other) = (page_after(ours), page_after(theirs))
  var page = copy proper
  for piece in copies {
    (at, size) = match piece {
      :region(index) => (index * region_size, region_size)
      :checksum(index) => (checksums_at + 4 * index, 4)
      :all_regions => (0, usable_size)
      :all_checksums => (checksums_at, trailer_at - checksums_at)
      :whole => (0, image_size)
    }

    page.scribble(at, other.image[at..at + size])
  }

  for index in 0..regions_per_page {
    at = checksums_at + 4 * index
    is_intact = page.region(index) == proper.region(index)
      and page.image[at..at + 4] == proper.image[at..at + 4]
    expect page.is_sound_at(index) == is_intact
  }

  if page.image == proper.image {
    expect page.audited_image(7) == proper.image[..]
  } else {
    expect page.audited_image(7) fails AuditFailed {}
  }
}

test "an image is refused if it's short, zeroed, damaged or from another page" {
  image = Page.blank(3).image
  expect Page.from_image(image, 4) is none
  expect Page.from_image(image[..4095], 3) is none
  expect Page.from_image(List.filled(image_size, u8(0)), 3) is none

  var damaged = copy image
  damaged[each(0, usable_size - 1, checksums_at, trailer_at, image_size - 1)] ^= 1
  expect Page.from_image(damaged, 3) is none
}
