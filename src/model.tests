// Checks random histories against the spec's rules, on a plain array of bytes. It sees only what
// the program prints, and calls none of its code.
import server/scenarios { run_command }
import ./main

// Places of 8 bytes that overlap, share a region, or lie across two.
table Place | page: Int | offset: Int {
  first     | 0         | 0
  overlap   | 0         | 4
  beside    | 0         | 16
  across    | 0         | 60
  second    | 0         | 64
  far       | 1         | 0
}

fn Place.label(self) -> Text { "{@page}:{@offset}" }
fn Place.at(self) -> Int { @page * 128 + @offset }
fn Place.regions(self) -> [Int; 2] { [@at() / 64, (@at() + 7) / 64] }

type Small = Int where 0 <= it <= 3
type Step = put(Place, Small) | carry(from: Place, to: Place)
data Order { first: Step, second: Step? }
type Pause = audit | checkpoint | crash | stop
type Event = order(Order) | scribble(Place) | spread(Place, Order, Order) | pause(Pause)
type Events = List<Event> where it.size <= 24

fn Order.steps(self) -> List<Step> {
  if @second is some(step) { [@first, step] } else { [@first] }
}

fn Order.line(self) -> Text {
  steps = @steps().map(step => match step {
    :put(place, value) => "{place.label()} = {value}"
    :carry(from, to) => "show {from.label()}; {to.label()} = {from.label()}"
  })

  "order o: {steps.join("; ")}\n"
}

// Returns what the order shows.
fn Order.run(self, edit memory: [u8; 256]) -> Text {
  var shown = ""
  for step in @steps() {
    match step {
      :put(place, value) => memory.store_le64(place.at(), u64(value))
      :carry(from, to) => {
        value = memory.load_le64(from.at())
        shown.add(" {Int.wrap(value)}")
        memory.store_le64(to.at(), value)
      }
    }
  }

  shown
}

// The scripts for a series of runs, and each order with the regions scribbled on before it.
type History {
  scripts: List<Text> = [""],
  orders: List<(Order, Set<Int>)> = [],
  suspects: Set<Int> = Set(),
  scribbles: Int = 0,
}

fn History.add_line(edit self, line: Str) { @scripts[@scripts.size - 1].add(line) }

fn History.add_order(edit self, order: Order) {
  @add_line(order.line())
  @orders.push((order, @suspects))
}

// Each scribble has bytes of its own. One that exactly undid another would leave no suspect region,
// which main.tests covers.
fn History.add_scribble(edit self, place: Place) {
  @scribbles += 1
  @add_line("scribble {place.label()} {(64 + @scribbles).hex(2).repeat(8)}\n")
  @suspects.extend(place.regions())
}

fn History.add(edit self, event: Event) {
  match event {
    :order(order) => @add_order(order)
    :scribble(place) => @add_scribble(place)
    :spread(place, one, other) => {
      @add_scribble(place)
      @add_order(one)
      @add_order(other)
    }
    :pause(pause) => {
      if pause is not :stop { @add_line("{pause.name}\n") }
      if pause is :crash | :stop { @scripts.push("") }
      @suspects.clear()
    }
  }
}

fn dump_of(memory: [u8; 256]) -> Text {
  var dump = ""
  for at in 0..256 by 8 {
    value = Int.wrap(memory.load_le64(at))
    if value != 0 { dump.add("{at / 128}:{at % 128} = {value}\n") }
  }

  dump
}

test "just the influenced orders are dropped" (events: Events, has_small_cache: Bool)
    with scenarios {
  var history = History {}
  for event in events { history.add(event) }

  scenarios.run(main.main, autostart: false, () => {
    expect run_command("create db --pages 2").exit_code == 0
    var commits = List<Text>()
    for script in history.scripts {
      result =
        run_command(if has_small_cache { "run db --cache 1" } else { "run db" }, input: script)
      expect result.exit_code == 0
      for line in result.stdout.lines() {
        if line.starts_with("committed") { commits.push(line) }
      }
    }

    expect commits.size == history.orders.size
    listed = run_command("dropped db").stdout
    var clean = [u8(0); 256], written_by_dropped = Set<Int>(), drop_count = 0
    for i, (order, suspects) in history.orders {
      var after = clean
      shown = order.run(edit after)
      was_influenced = commits[i].cut(':').1 != if shown == "" { none } else { some(shown[..]) }
      expect listed.contains("dropped {i + 1} o:") == was_influenced
      if not was_influenced {
        clean = after
        continue
      }

      expect order.steps().any(
        step => step is :carry(from, _)
          and from.regions().any(region => suspects.has(region) or written_by_dropped.has(region))
      )
      drop_count += 1
      for step in order.steps() {
        match step {
          :put(place, _) | :carry(_, place) => written_by_dropped.extend(place.regions())
        }
      }
    }

    expect listed.lines().size == drop_count
    expect run_command("dump db").stdout == dump_of(clean)
  })
}
