// Runs the steps of a logged order that read a wrong byte.
//
// The log has an order's text and the bytes that it read, so it needn't record what each step did.
// Giving the steps those same bytes makes the first run again.
import ./address { Patch, Span }
import ./cache { Cache }
import ./log { Entry, LogDamaged }
import ./page { region_size }
import ./script { Step }
import ./steps { Effect, Refusal, effect_of }
import ./transaction { Transaction }

// Returns what the order showed, each value after a space. The pages that it touched have to be
// loaded.
pub fn shown_by(entry: Entry, clean: Cache) -> Text {
  order = script.parse_order(entry.order) catch _ { fail LogDamaged {} }
  var first = Trial {}
  for step in order.steps {
    if first.perform(step, clean, entry.reads) is none { fail LogDamaged {} }
  }

  if first.transaction.writes != entry.writes { fail LogDamaged {} }
  first.shown
}

// A run of an order's steps, which changes no page.
type Trial { transaction: Transaction = Transaction.new(), shown: Text = "" }

// Returns none if the step would get the order refused.
fn Trial.perform(edit self, step: Step, clean: Cache, logged: [Patch]) -> Effect? {
  effect = effect_of(step, span => @look(span, clean, logged)) catch Refusal(_) { return none }
  match effect {
    :nothing => {}
    :show(value) => @shown.add(" {value}")
    :write(span, bytes) | :change(span, bytes, _) => @transaction.write(span, bytes)
  }

  effect
}

// Any run of an order notes the same reads in the same order, apart from their bytes. Each that
// `logged` has is given the bytes from there, in place of the page's.
fn Trial.look(edit self, span: Span, clean: Cache, logged: [Patch]) -> List<u8> {
  earlier = @transaction.reads.size
  var bytes = @transaction.read(clean, span)
  for i in earlier..@transaction.reads.size {
    seen = logged.get(i) else break
    if not seen.has_place_of(@transaction.reads[i]) { fail LogDamaged {} }

    position = seen.region.index * region_size + seen.start - span.offset
    bytes[position..position + seen.bytes.size].copy_from(seen.bytes)
  }

  bytes
}
