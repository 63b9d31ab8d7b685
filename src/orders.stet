// Runs an order as one transaction.
import ./cache
import ./engine { Engine, NoSuchPage }
import ./script { Order, Step }
import ./steps { Refusal, effect_of }
import ./transaction { Transaction }

// `shown` is what the order's show and read steps gave, each after a space.
pub type Outcome = committed(number: Size, shown: Text) | refused(reason: Text)

// A refused order changes nothing. `settles` is the dropped order that this one reenters.
pub fn run(edit engine: Engine, order: Order, settles: Size?) -> Outcome {
  claim before try_steps(_, steps) { steps == order.steps }
  claim before Engine.commit(_, transaction, text, settled) {
    last try_steps returned attempt
      and attempt.refusal is none
      and identical(transaction, attempt.transaction)
      and text == order.text
      and settled == settles
  }

  // A refusal is only given once all that the order read has been confirmed.
  claim before Engine.confirm_reads(_, transaction) {
    last try_steps returned attempt and identical(transaction, attempt.transaction)
  }

  claim if succeeds and result is :refused(reason) {
    last Engine.confirm_reads returned true
      and last try_steps returned attempt
      and attempt.refusal == reason
      and engine.is_sound_for(attempt.transaction.reads)
  }

  loop {
    attempt = try_steps(edit engine, order.steps)
    if attempt.refusal is some(reason) {
      if engine.confirm_reads(attempt.transaction) { return :refused(reason) }
      continue
    }

    match engine.commit(attempt.transaction, order.text, settles) {
      :committed(number) => return :committed(number, attempt.shown)
      :run_again => {}
    }
  }
}

// `refusal` says why the order can't commit, if it can't.
type Attempt {
  transaction: Transaction = Transaction.new(),
  shown: Text = "",
  refusal: Text? = none,
}

// Whether every read so far was noted in this transaction, and is still there.
spec fn has_every_read(transaction: Transaction) -> Bool {
  every Engine.read(_, reader, _) returned _ { reader.reads.is_prefix_of(transaction.reads) }
}

fn try_steps(edit engine: Engine, steps: [Step]) -> Attempt {
  claim if succeeds {
    engine.is_current(result.transaction) and has_every_read(result.transaction)
  }

  // The steps run in order, and none runs after a false `if`.
  claim before Attempt.perform(_, _, step) {
    steps.get(Attempt.perform.calls.size) == step and not (Attempt.perform returned false)
  }

  // Only a refusal or a false `if` ends an order early, and the `if` leaves it to commit.
  claim if succeeds {
    if Attempt.perform returned false {
      result.refusal is none
    } else {
      result.refusal is not none or Attempt.perform.calls.size == steps.size
    }
  }

  // The steps have no other way to see a page.
  claim never uses cache.Cache.page except [Engine.read]
  claim never uses files except [Engine.read, Engine.write]

  var attempt = Attempt {}
  for step in steps {
    goes_on = attempt.perform(edit engine, step) catch e {
      attempt.refusal = match e {
        Refusal(refusal) => refusal.reason
        NoSuchPage(missing) => "there's no page {missing.number}"
        else => fail e
      }

      break
    }

    if not goes_on { break }
  }

  attempt
}

// Returns false if the order ends with this step.
fn Attempt.perform(edit self, edit engine: Engine, step: Step) -> Bool {
  claim if (old engine).is_current(old @transaction) { engine.is_current(@transaction) }
  claim (old @transaction).reads.is_prefix_of(@transaction.reads) and has_every_read(@transaction)

  // Only an `if` can end it, and that changes nothing that the earlier steps wrote or showed.
  claim if succeeds and not result { step is :only_if(_, _) }
  claim if step is :only_if(_, _) {
    @transaction.writes == (old @transaction).writes and @shown == old @shown
  }

  effect = effect_of(step, span => {
    invariant if (old engine).is_current(old @transaction) { engine.is_current(@transaction) }

    engine.read(edit @transaction, span)
  })

  match effect {
    :nothing => {}
    :stop => return false
    :show(value) => @shown.add(" {value}")
    :write(span, bytes) | :change(span, bytes, _) => engine.write(edit @transaction, span, bytes)
  }

  true
}
