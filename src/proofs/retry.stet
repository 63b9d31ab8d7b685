// Shows that a step which passes keeps two runs' differences in the regions that were misread.
part of retry

// Whether these are the span's bytes after the writes, in each region that wasn't misread.
spec fn Sight.is_right(self, writes: [Patch], clean: Cache, logged: [Patch]) -> Bool {
  @bytes.size == @span.size and every id: RegionId {
    every at in 0..region_size {
      if @span.position_of(id, at) is some(position) and not clean.is_misread(logged, id) {
        @bytes[position] == (last_write(writes, id, at) else clean.byte(id, at))
      }
    }
  }
}

// Whether it has made just the effect's write, and a changed number came from the right bytes.
spec fn Trial.has_done(
  self,
  before: Trial,
  step: Step,
  effect: Effect,
  clean: Cache,
  logged: [Patch],
) -> Bool {
  match effect {
    :nothing | :stop | :show(_) => @transaction.writes == before.transaction.writes
    :write(span, bytes) => @transaction.has_written(before.transaction, span, bytes)
    :change(span, bytes, amount) => @transaction.has_written(before.transaction, span, bytes)
      and step is :assign(target, operator, _)
      and target == span
      and @sights.last() is some(sight)
      and sight.span == span
      and sight.is_right(before.transaction.writes, clean, logged)
      and is_changed(sight.bytes, operator, amount, bytes)
  }
}

// Only a `+=` or `-=` within one region can write differently, and only if it saw different bytes.
proof fn stays_contained(
  clean: Cache,
  logged: [Patch],
  step: Step,
  first_before: Trial,
  first: Trial,
  was: Effect,
  again_before: Trial,
  again: Trial,
  now: Effect,
  is_last: Bool,
) {
  require is_contained(
    clean, logged, first_before.transaction.writes, again_before.transaction.writes,
  )
  require first.has_done(first_before, step, was, clean, logged)
  require again.has_done(again_before, step, now, clean, [])
  require passes(was, now, is_last)
  claim is_contained(clean, logged, first.transaction.writes, again.transaction.writes)

  if was is :change(span, _, _)
      and span.is_in_one_region()
      and first.sights.last() is some(saw)
      and again.sights.last() is some(sees) {
    (id, start, _) = span.piece_at(0)
    if not clean.is_misread(logged, id) {
      prove writes_alike(first_before.transaction.writes, again_before.transaction.writes, id)
      prove every i in 0..span.size {
        span.position_of(id, start + i) == i and saw.bytes[i] == sees.bytes[i]
      }
    }
  }
}
