// Tries the steps of an order that read a wrong byte again, on the repaired pages.
//
// The log has an order's text and the bytes that it read, so it needn't record what each step did.
// Giving the steps those same bytes makes the first run again, to compare with the new one.
import ./address { Patch, RegionId, Span }
import ./cache { Cache }
import ./log { Entry, LogDamaged }
import ./page { region_size }
import ./script { Step }
import ./steps { Effect, Refusal, effect_of, is_changed }
import ./transaction { Transaction, last_write, writes_alike }

part proofs/retry

// `cause` is where the first step that didn't pass first saw a different byte. `shown` is what the
// first run's show and read steps gave, each after a space.
pub type Retry = adjusted(Transaction) | dropped(cause: RegionId, shown: Text)

// Whether two runs' writes only differ in regions where one of the logged reads is wrong.
pub spec fn is_contained(clean: Cache, logged: [Patch], first: [Patch], again: [Patch]) -> Bool {
  every id: RegionId {
    clean.is_misread(logged, id) or writes_alike(first, again, id)
  }
}

// The pages that the entry touched have to be loaded.
pub fn retry(entry: Entry, clean: Cache) -> Retry {
  // The new try reads the repaired pages.
  claim if succeeds and result is :adjusted(again) { clean.holds_all(again.reads) }

  // A difference never spreads to another region, where it could get a bystander dropped.
  claim if succeeds and result is :adjusted(again) {
    is_contained(clean, entry.reads, entry.writes, again.writes)
  }

  order = script.parse_order(entry.order) catch _ { fail LogDamaged {} }
  var first = Trial {}, again = Trial {}, cause: RegionId? = none
  for i, step in order.steps {
    invariant if cause is none {
      is_contained(clean, entry.reads, first.transaction.writes, again.transaction.writes)
    }

    spec first_before = first
    was = first.perform(step, clean, entry.reads) else fail LogDamaged {}
    if cause is none {
      is_last = i == order.steps.size - 1
      spec again_before = again
      if again.perform(step, clean, []) is some(now) and passes(was, now, is_last) {
        proof stays_contained(
          clean, entry.reads, step, first_before, first, was, again_before, again, now, is_last,
        )
      } else {
        cause = first_difference(first.sights, again.sights)
      }
    }

    if was is :stop { break }
  }

  if first.transaction.writes != entry.writes { fail LogDamaged {} }
  if cause is some(region) { :dropped(region, first.shown) } else { :adjusted(again.transaction) }
}

// A changed number that lies across two regions has to be the same, or a carry could take the
// difference into a region that no dropped order wrote.
fn passes(was: Effect, now: Effect, is_last: Bool) -> Bool {
  // An `if` has to come out as it did, unless there are no steps for it to skip.
  if is_last and was is :nothing | :stop { return now is :nothing | :stop }

  if was is :change(span, _, amount) and span.is_in_one_region() {
    return now is :change(_, _, amount_now) and amount_now == amount
  }

  now == was
}

// What a step saw in one place, including any bytes that its order had written.
data Sight { span: Span, bytes: List<u8> }

// A step that's refused may stop reading early, so `now` can be the shorter.
fn first_difference(was: [Sight], now: [Sight]) -> RegionId {
  for i, sight in now {
    for position, byte in sight.bytes {
      if byte != was[i].bytes[position] { return sight.span.piece_at(position).0 }
    }
  }

  panic("a step that sees the same bytes has the same effect")
}

// A run of an order's steps, which changes no page. `sights` are those of its latest step.
type Trial {
  transaction: Transaction = Transaction.new(),
  shown: Text = "",
  sights: List<Sight> = [],
}

// Returns none if the step would get the order refused.
fn Trial.perform(edit self, step: Step, clean: Cache, logged: [Patch]) -> Effect? {
  proved require clean.holds_all(@transaction.reads)
  claim clean.holds_all(@transaction.reads)
  claim if succeeds and result is some(effect) { @has_done(old self, step, effect, clean, logged) }

  @sights.clear()
  effect = effect_of(step, span => {
    invariant @transaction.only_read(old @transaction, clean) and @shown == old @shown

    @look(span, clean, logged)
  }) catch Refusal(_) {
    return none
  }

  match effect {
    :nothing | :stop => {}
    :show(value) => @shown.add(" {value}")
    :write(span, bytes) | :change(span, bytes, _) => @transaction.write(span, bytes)
  }

  effect
}

// Any run of an order notes the same reads in the same order, apart from their bytes. Each that
// `logged` has is given the bytes from there, in place of the page's.
fn Trial.look(edit self, span: Span, clean: Cache, logged: [Patch]) -> List<u8> {
  claim @transaction.only_read(old @transaction, clean) and @shown == old @shown
  claim if succeeds and clean.holds_all((old @transaction).reads) {
    @sights.last() is some(sight)
      and sight.span == span
      and sight.bytes == result
      and sight.is_right(@transaction.writes, clean, logged)
  }

  earlier = @transaction.reads.size
  var bytes = @transaction.read(clean, span)
  for i in earlier..@transaction.reads.size {
    seen = logged.get(i) else break
    if not seen.has_place_of(@transaction.reads[i]) { fail LogDamaged {} }

    position = seen.region.index * region_size + seen.start - span.offset
    bytes[position..position + seen.bytes.size].copy_from(seen.bytes)
  }

  @sights.push(Sight { span, bytes })
  bytes
}
