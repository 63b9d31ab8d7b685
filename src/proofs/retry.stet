// Shows that a step which passes keeps two runs' differences in the regions that were misread.
part of retry

// Only a `+=` or `-=` within one region can write differently, and only if it saw different bytes.
proof fn stays_contained(
  clean: Cache,
  logged: [Patch],
  step: Step,
  first_before: Trial,
  first: Trial,
  was: Effect,
  again_before: Trial,
  again: Trial,
  now: Effect,
) {
  require is_contained(
    clean, logged, first_before.transaction.writes, again_before.transaction.writes,
  )
  require first.has_done(first_before, step, was, clean, logged)
  require again.has_done(again_before, step, now, clean, [])
  require passes(was, now)
  claim is_contained(clean, logged, first.transaction.writes, again.transaction.writes)

  if was is :change(span, bytes, _)
      and now is :change(_, bytes_now, _)
      and span.is_in_one_region()
      and first.sights.last() is some(saw)
      and again.sights.last() is some(sees) {
    (id, start, _) = span.piece_at(0)
    prove every other: RegionId {
      every at in 0..region_size { other == id or span.position_of(other, at) is none }
    }

    if not clean.is_misread(logged, id) {
      prove writes_alike(first_before.transaction.writes, again_before.transaction.writes, id)
      prove every i in 0..span.size {
        span.position_of(id, start + i) == i and saw.bytes[i] == sees.bytes[i]
      }

      prove saw.bytes == sees.bytes
      prove bytes == bytes_now
    }
  }
}
