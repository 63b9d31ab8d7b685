import ./helpers { blank_cache, patch, span }

test "a write to a damaged region is refused whole, and the damage stays in view" {
  var cache = blank_cache(2)
  cache.scribble(span(1, 70, 1), "x")
  expect not cache.apply([patch(0, 0, "a"), patch(1, 70, "b")])
  expect cache.page(0) == Page.blank(0) and cache.dirty.is_empty()
  expect cache.audit() == [RegionId { page: 1, index: 1 }]

  expect cache.apply([patch(1, 0, "c")])
  expect cache.dirty.keys() == [1]
  expect cache.audit() == [RegionId { page: 1, index: 1 }]
}
