// Tries the steps of an order that read a wrong byte again, on the repaired pages.
//
// The log has an order's text and the bytes that it read, so it needn't record what each step did.
// Giving the steps those same bytes makes the first run again, to compare with the new one.
import ./address { Patch, Span }
import ./cache { Cache }
import ./log { Entry, LogDamaged }
import ./page { region_size }
import ./script { Step }
import ./steps { Effect, Refusal, effect_of }
import ./transaction { Transaction }

// `shown` is what the first run's show and read steps gave, each after a space.
pub type Retry = adjusted(Transaction) | dropped(shown: Text)

// The pages that the entry touched have to be loaded.
pub fn retry(entry: Entry, clean: Cache) -> Retry {
  order = script.parse_order(entry.order) catch _ { fail LogDamaged {} }
  var first = Trial {}, again = Trial {}, has_passed = true
  for step in order.steps {
    was = first.perform(step, clean, entry.reads) else fail LogDamaged {}
    has_passed = has_passed and again.perform(step, clean, []) is some(now) and passes(was, now)
  }

  if first.transaction.writes != entry.writes { fail LogDamaged {} }
  if has_passed { :adjusted(again.transaction) } else { :dropped(first.shown) }
}

// A changed number that lies across two regions has to be the same, or a carry could take the
// difference into a region that no dropped order wrote.
fn passes(was: Effect, now: Effect) -> Bool {
  if was is :change(span, _, amount) and span.is_in_one_region() {
    return now is :change(_, _, amount_now) and amount_now == amount
  }

  now == was
}

// A run of an order's steps, which changes no page.
type Trial { transaction: Transaction = Transaction.new(), shown: Text = "" }

// Returns none if the step would get the order refused.
fn Trial.perform(edit self, step: Step, clean: Cache, logged: [Patch]) -> Effect? {
  effect = effect_of(step, span => @look(span, clean, logged)) catch Refusal(_) { return none }
  match effect {
    :nothing => {}
    :show(value) => @shown.add(" {value}")
    :write(span, bytes) | :change(span, bytes, _) => @transaction.write(span, bytes)
  }

  effect
}

// Any run of an order notes the same reads in the same order, apart from their bytes. Each that
// `logged` has is given the bytes from there, in place of the page's.
fn Trial.look(edit self, span: Span, clean: Cache, logged: [Patch]) -> List<u8> {
  earlier = @transaction.reads.size
  var bytes = @transaction.read(clean, span)
  for i in earlier..@transaction.reads.size {
    seen = logged.get(i) else break
    if not seen.has_place_of(@transaction.reads[i]) { fail LogDamaged {} }

    position = seen.region.index * region_size + seen.start - span.offset
    bytes[position..position + seen.bytes.size].copy_from(seen.bytes)
  }

  bytes
}
