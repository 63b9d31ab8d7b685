fn failing_regions(page: Page) -> List<Int> {
  var failing = List<Int>()
  for index in 0..regions_per_page {
    if not page.is_sound_at(index) { failing.push(index) }
  }

  failing
}

test "a page that only had proper writes passes its audit" (writes: List<(RegionIndex, u8, u16)>) {
  var page = Page.blank(7)
  for (index, position, value) in writes {
    start = Int(position) % (region_size - 1)
    page.write(index, start, value.le_bytes())
    expect page.region(index).le16(start) == value
  }

  expect passes_audit(page.image, 7)
  expect Page.from_image(page.image, 7) == page
}

test "a flipped bit anywhere fails just its own region" {
  for offset in 0..usable_size by 7 {
    var page = Page.blank(0)
    page.scribble(offset, [u8(1) << (offset % 8)])
    expect failing_regions(page) == [offset / region_size]
    expect not passes_audit(page.image, 0)
  }
}

test "a scribble across a boundary fails both regions, and a write elsewhere hides neither" {
  var page = Page.blank(0)
  page.scribble(126, "oops")
  page.write(3, 0, "fine")
  expect failing_regions(page) == [1, 2]
}

test "an image is refused if it's short, zeroed, damaged or from another page" {
  image = Page.blank(3).image
  expect Page.from_image(image, 4) is none
  expect Page.from_image(image[..4095], 3) is none
  expect Page.from_image(List.filled(image_size, u8(0)), 3) is none

  var damaged = copy image
  damaged[each(0, usable_size - 1, checksums_at, trailer_at, image_size - 1)] ^= 1
  expect Page.from_image(damaged, 3) is none
}
