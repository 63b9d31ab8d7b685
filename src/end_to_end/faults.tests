// Runs scripts through kills, power cuts and disk faults, and compares what's left with the model.
import server/scenarios { power_loss, run_command }
import ./machine { create, with_machine }
import ./model { Event, Line, Model, Order, Small, Step, check_run, store_state }

fn order(step: Step) -> Line { :order(Order { first: step }) }

// Returns the model of a new store that has orders 2, 3 and 4 listed as dropped.
fn store_with_drops(cache_limit: Int) -> Model {
  create("db", pages: 3)
  var model = Model.new(3)
  model.perform(order(:put(:first, 2)))
  model.perform(:scribble(:first))
  model.perform(order(:add(:first, :far)))
  model.perform(order(:add(:far, :farther)))
  model.perform(order(:carry(:first, :second)))
  check_run(edit model, crashes: false)
  expect model.state().1.lines().size == 3

  model.cache_limit = cache_limit
  model
}

// Whatever fails, the store has to be as some whole number of the lines left it, and those have to
// include all that were reported. So no order is lost, half made, or both listed and reentered.
fn check_under_faults(take model: Model, lines: [Line]) {
  var stages: List<Model> = [model]
  for line in lines {
    model.perform(line)
    stages.push(model)
  }

  model.checkpoint()
  stages.push(model)

  result = simulate(() => run_command(model.command(), input: model.script))
  expect model.output.starts_with(result.stdout)
  if result.exit_code == 0 { expect result.stdout == model.output }
  if each(false, true) { power_loss() }

  state = store_state()
  probe = run_command("run db", input: "order probe: need 0 >= 0\n").stdout
  expect stages.any(
    stage => stage.output.size >= result.stdout.size
      and stage.state() == state
      and probe == "committed {stage.next_number} probe\n"
  )

  power_loss()
  expect store_state() == state
}

type Script = settling | dropped_again | spreading | write_to_damage | false_refusal

fn Script.lines(self) -> List<Line> {
  match self {
    :settling => [:dismiss(0), :reenter(2), :checkpoint, :reenter(2), :dismiss(1), :reenter(1)]
    :dropped_again => [:scribble(:first), :reenter(2), :dismiss(1), :audit, :reenter(0)]
    :spreading => [
      order(:put(:far, 3)),
      :scribble(:second),
      order(:add(:second, :far)),
      order(:subtract(:farther, 1)),
      order(:carry(:far, :beside)),
    ]
    :write_to_damage => [
      :scribble(:far),
      order(:add(:far, :farther)),
      :scribble_trailer(:farther),
      order(:subtract(:far, 1)),
      :dismiss(0),
    ]
    :false_refusal => [
      :scribble(:first),
      order(:carry(:first, :far)),
      :order(Order { first: :need_at_most(:far, 3), second: :subtract(:farther, 1) }),
    ]
  }
}

// A cache of one page is overfilled by most lines, and one of three by none.
test "whatever fails, each reported line stands" with scenarios {
  with_machine(() => {
    check_under_faults(store_with_drops(each(1, 3)), each(Script.all).lines())
  })
}

test "whatever fails in a repair, it adjusts the same orders, each just once" with scenarios {
  with_machine(() => {
    // The reentry adds 0:0 to 1:0, which has had a stray amount. It and the next are adjusted.
    check_under_faults(store_with_drops(3), [
      :scribble(:second),
      order(:add(:second, :far)),
      :reenter(2),
      order(:subtract(:far, 1)),
    ])
  })
}

test "whatever fails, a sale and its extra are kept or dropped together" with scenarios {
  with_machine(() => {
    // The first sale gets the extra and the second doesn't. The third only does by a scribble.
    sale: Line = :order(Order {
      first: :subtract(:far, 1),
      second: :if_at_least(:second, 1),
      third: :subtract(:farther, 1),
    })

    check_under_faults(store_with_drops(3), [
      order(:put(:second, 1)),
      sale,
      order(:put(:second, 0)),
      sale,
      :scribble(:second),
      sale,
    ])
  })
}

type FewEvents = List<Event> where it.size <= 2

test "whatever fails in a random script, each reported line stands" (
  events: FewEvents,
  cache_limit: Small,
) with scenarios {
  with_machine(() => {
    check_under_faults(store_with_drops(cache_limit), events.flat_map(event => event.lines()))
  })
}
