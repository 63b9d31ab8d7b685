import ./helpers { blank_cache, patch }

test "a write to a damaged region is refused whole, and the damage stays in view" {
  var cache = blank_cache(2)
  cache.scribble(1, 70, "x")
  expect not cache.apply([patch(0, 0, "a"), patch(1, 70, "b")])
  expect cache.page(0) == Page.blank(0) and cache.dirty.is_empty()
  expect cache.audit() == [:region(RegionId { page: 1, index: 1 })]

  expect cache.apply([patch(1, 0, "c")])
  expect cache.dirty.keys() == [1]
  expect cache.audit() == [:region(RegionId { page: 1, index: 1 })]
}
