// A plain model of the store, on arrays of bytes, which says what a script has to print and leave
// behind. It calls none of the program's code, and a repair runs the orders again from their steps.
import server/scenarios { remove_file, run_command, write_file }
import ./machine { contents, create, with_machine }

// The model has the first two regions of each of three pages.
type Memory = [u8; 384]

// Places of 8 bytes that overlap, share a region, or lie across two.
pub table Place | page: Int | offset: Int {
  first         | 0         | 0
  overlap       | 0         | 4
  beside        | 0         | 16
  across        | 0         | 60
  second        | 0         | 64
  far           | 1         | 0
  farther       | 2         | 0
}

fn Place.label(self) -> Text { "{@page}:{@offset}" }
fn Place.at(self) -> Int { @page * 128 + @offset }

fn region_label(region: Int) -> Text {
  "{region / 2}:{if region % 2 == 0 { "0-63" } else { "64-127" }}"
}

pub type Small = Int where 0 <= it <= 3

pub type Step =
  | put(Place, Small)
  | carry(from: Place, to: Place)
  | add(from: Place, to: Place)
  | subtract(Place, Small)
  | multiply(Place, by: Place, to: Place)
  | subtract_product(Place, by: Place, from: Place)
  | read_byte(Place)
  | write_byte(Place, Small)
  | need(Place, Small)
  | need_at_most(Place, Small)
  | if_at_least(Place, Small)
  | if_at_most(Place, Small)
  | use_missing_page(writes: Bool)

pub data Order { first: Step, second: Step? = none, third: Step? = none }

// `reenter` and `dismiss` choose among all the orders that have been dropped, listed or not.
pub type Line =
  | order(Order)
  | scribble(Place)
  | scribble_checksum(Place)
  | scribble_trailer(Place)
  | reenter(Small)
  | dismiss(Small)
  | audit
  | checkpoint

fn Order.steps(self) -> List<Step> { [some(@first), @second, @third].filter_map(step => step) }

fn Order.text(self) -> Text {
  steps = @steps().map(step => match step {
    :put(place, value) => "{place.label()} = {value}"
    :carry(from, to) => "show {from.label()}; {to.label()} = {from.label()}"
    :add(from, to) => "{to.label()} += {from.label()}"
    :subtract(place, value) => "{place.label()} -= {value}"
    :multiply(place, factor, to) => "{to.label()} = {place.label()} * {factor.label()}"
    :subtract_product(place, factor, from) => "{from.label()} -= {place.label()} * {factor.label()}"
    :read_byte(place) => "read {place.label()} 1"
    :write_byte(place, value) => "write {place.label()} 0{value}"
    :need(place, least) => "need {place.label()} >= {least}"
    :need_at_most(place, most) => "need {most} >= {place.label()}"
    :if_at_least(place, least) => "if {place.label()} >= {least}"
    :if_at_most(place, most) => "if {most} >= {place.label()}"
    :use_missing_page(writes) => if writes { "3:0 = 1" } else { "show 3:0" }
  })

  "o: {steps.join("; ")}"
}

// A step that has run. `promises` are the numbers that have to be the same if it's to pass again.
// `saw` has each byte that it read, with its address, even if the order had written it.
data Done { promises: List<Int> = [], saw: List<(Int, u8)> = [] }

// One run of an order, on its own copy of the memory.
data Trial {
  memory: Memory,
  // Each byte that it read and hadn't written itself, with its address.
  seen: List<(Int, u8)> = [],
  written: Set<Int> = Set(),
  pages: Set<Int> = Set(),
  shown: Text = "",
  refusal: Text? = none,
  // How many steps a false `if` skipped.
  skipped: Int = 0,
  // If it was refused, the last of these is the step that did it.
  steps: List<Done> = [],
}

fn Trial.promise(edit self, number: Int) { @steps[@steps.size - 1].promises.push(number) }

fn Trial.get_byte(edit self, at: Int) -> u8 {
  @pages.add(at / 128)
  @steps[@steps.size - 1].saw.push((at, @memory[at]))
  if not @written.has(at) { @seen.push((at, @memory[at])) }
  @memory[at]
}

fn Trial.get(edit self, place: Place) -> Int {
  for at in place.at()..place.at() + 8 { _ = @get_byte(at) }
  Int.wrap(@memory.load_le64(place.at()))
}

fn Trial.set_byte(edit self, at: Int, byte: u8) {
  @pages.add(at / 128)
  @written.add(at)
  @memory[at] = byte
}

fn Trial.fit(edit self, result: i128) -> Int? {
  if Int.of(result) is none { @refusal = "a result doesn't fit in 64 bits" }
  Int.of(result)
}

fn Trial.store(edit self, place: Place, value: Int) {
  for i, byte in u64.wrap(value).le_bytes() { @set_byte(place.at() + i, byte) }
}

fn Trial.set(edit self, place: Place, value: Int) {
  @promise(value)
  @store(place, value)
}

fn Trial.change(edit self, place: Place, sign: i128, amount: Int) {
  @promise(amount)
  before = @get(place)
  if place == :across { @promise(before) }
  if @fit(before + sign * amount) is some(value) { @store(place, value) }
}

fn Trial.product(edit self, left: Place, right: Place) -> Int? {
  factor = i128(@get(left))
  product = factor * @get(right)
  @fit(product)
}

fn Trial.go_on_if(edit self, is_true: Bool, order: Order) {
  if not is_true { @skipped = order.steps().size - @steps.size }
  @promise(@skipped)
}

fn Trial.regions_read(self) -> List<Int> { @seen.map(((at, _)) => at / 64) }

// The first step that doesn't pass in this try of an order, given the run that was committed.
fn Trial.failed_step(self, committed: Trial) -> Int? {
  for i, step in @steps {
    is_refused = @refusal is not none and i == @steps.size - 1
    if is_refused or step.promises != committed.steps[i].promises { return i }
  }

  none
}

fn Order.run(self, memory: Memory) -> Trial {
  var trial = Trial { memory }
  for step in @steps() {
    if trial.refusal is not none or trial.skipped > 0 { break }
    trial.steps.push(Done {})
    match step {
      :put(place, value) => trial.set(place, value)
      :carry(from, to) => {
        value = trial.get(from)
        trial.shown.add(" {value}")
        trial.set(to, value)
      }
      :add(from, to) => {
        amount = trial.get(from)
        trial.change(to, 1, amount)
      }
      :subtract(place, value) => trial.change(place, -1, value)
      :multiply(place, factor, to) => if trial.product(place, factor) is some(value) {
        trial.set(to, value)
      }
      :subtract_product(place, factor, from) => if trial.product(place, factor) is some(amount) {
        trial.change(from, -1, amount)
      }
      :read_byte(place) => {
        byte = trial.get_byte(place.at())
        trial.shown.add(" {Int(byte).hex(2)}")
        trial.promise(byte)
      }
      :write_byte(place, value) => trial.set_byte(place.at(), u8(value))
      :need(place, least) => {
        found = trial.get(place)
        if found < least { trial.refusal = "{found} is less than {least}" }
      }
      :need_at_most(place, most) => {
        found = trial.get(place)
        if most < found { trial.refusal = "{most} is less than {found}" }
      }
      :if_at_least(place, least) => {
        found = trial.get(place)
        trial.go_on_if(found >= least, self)
      }
      :if_at_most(place, most) => {
        found = trial.get(place)
        trial.go_on_if(most >= found, self)
      }
      :use_missing_page(_) => trial.refusal = "there's no page 3"
    }
  }

  trial
}

// A dismissal has no order. `suspects` are the regions that had been scribbled on before it.
data Commit { number: Int, order: Order?, trial: Trial, suspects: Set<Int> }
data Listed { number: Int, order: Order, line: Text }

pub type Model {
  pub cache_limit: Int,
  // The script of the current run, and what it has to print.
  pub readonly script: Text = "",
  pub readonly output: Text = "",
  pub readonly next_number: Int = 1,
  memory: Memory = [0; 384],
  saved: Memory = [0; 384],
  commits: List<Commit> = [],
  loaded: Set<Int> = Set(),
  suspects: Set<Int> = Set(),
  bad_trailers: Set<Int> = Set(),
  // The regions that committed orders have read since the last refusal or audit.
  lately_read: Set<Int> = Set(),
  scribbles: Int = 0,
  listed: List<Listed> = [],
  ever_dropped: List<Int> = [],
}

pub fn Model.new(cache_limit: Int) -> Model { Model { cache_limit } }

pub fn Model.command(self) -> Text { "run db --cache {@cache_limit}" }

pub fn Model.perform(edit self, line: Line) {
  match line {
    :order(order) => {
      @script.add("order {order.text()}\n")
      _ = @run_order(order)
    }
    :scribble(place) => {
      byte = @scribble(place.page, place.offset, 8)
      for at in place.at()..place.at() + 8 {
        @memory[at] = byte
        @suspects.add(at / 64)
      }
    }
    :scribble_checksum(place) => {
      _ = @scribble(place.page, 3840 + place.offset / 64 * 4, 4)
      @suspects.add(place.at() / 64)
    }
    :scribble_trailer(place) => {
      _ = @scribble(place.page, 4080 + place.offset / 8, 8)
      @bad_trailers.add(place.page)
    }
    :reenter(choice) => if @choose("reenter", choice) is some(chosen) {
      if @run_order(chosen.order) { @listed.retain(other => other.number != chosen.number) }
    }
    :dismiss(choice) => if @choose("dismiss", choice) is some(chosen) {
      @commit(none, Trial { memory: @memory })
      @listed.retain(other => other.number != chosen.number)
      @output.add("dismissed {chosen.number}\n")
    }
    :audit => {
      @script.add("audit\n")
      @audit()
    }
    :checkpoint => {
      @script.add("checkpoint\n")
      @checkpoint()
    }
  }

  if @loaded.size > @cache_limit { @checkpoint() }
}

// Each scribble has a byte of its own, which this returns. One that exactly undid another would
// leave no suspect region, which audits.tests covers.
fn Model.scribble(edit self, page: Int, offset: Int, size: Int) -> u8 {
  @scribbles += 1
  @script.add("scribble {page}:{offset} {(64 + @scribbles).hex(2).repeat(size)}\n")
  @loaded.add(page)
  u8(64 + @scribbles)
}

fn Model.choose(edit self, verb: Str, choice: Small) -> Listed? {
  number = @ever_dropped.reversed().get(choice) else @ever_dropped.first() else 1
  @script.add("{verb} {number}\n")
  for entry in @listed {
    if entry.number == number { return entry }
  }

  @output.add("skipped {number}: it isn't on the list of dropped orders\n")
  none
}

// Returns whether it was committed.
fn Model.run_order(edit self, order: Order) -> Bool {
  trial = order.run(@memory)
  @loaded.add_all(trial.pages)
  if trial.refusal is some(reason) {
    if @suspects.has_any(@lately_read) or @suspects.has_any(Set.of(trial.regions_read())) {
      @audit()
      return @run_order(order)
    }

    // Whichever regions were checked, no repair could have changed this answer.
    var repaired = copy self
    repaired.audit()
    expect order.run(repaired.memory).refusal == trial.refusal

    @lately_read.clear()
    @output.add("refused o: {reason}\n")
    return false
  }

  if trial.written.any(at => @suspects.has(at / 64)) {
    @audit()
    return @run_order(order)
  }

  @output.add("committed {@next_number} o{if trial.shown == "" { "" } else { ":" }}{trial.shown}\n")
  @commit(order, trial)
  true
}

fn Model.commit(edit self, order: Order?, trial: Trial) {
  @commits.push(Commit { number: @next_number, order, trial, suspects: @suspects })
  @memory = trial.memory
  @lately_read.extend(trial.regions_read())
  @next_number += 1
}

fn Model.audit(edit self) {
  @lately_read.clear()
  if @suspects.is_empty() and @bad_trailers.is_empty() { return }
  for page in 0..3 {
    for region in [2 * page, 2 * page + 1] {
      if @suspects.has(region) { @output.add("suspect {region_label(region)}\n") }
    }

    if @bad_trailers.has(page) { @output.add("suspect {page}:4080-4095\n") }
  }

  @repair(is_after_crash: false)
}

fn Model.repair(edit self, is_after_crash: Bool) {
  var dropped_writers = Map<Int, Int>(), adjusted_count = 0, drop_count = 0
  @loaded.clear()
  for commit in copy @commits {
    @loaded.add_all(commit.trial.pages)
    order = commit.order else continue
    again = order.run(@saved)
    read_wrong_byte = commit.trial.seen.any(((at, byte)) => @saved[at] != byte)
    failed = again.failed_step(commit.trial) else {
      // A survivor does just what it was reported to do.
      expect again.refusal is none and again.shown == commit.trial.shown
      expect again.written == commit.trial.written
      if read_wrong_byte { adjusted_count += 1 }
      @saved = again.memory
      continue
    }

    expect read_wrong_byte
    (was, now) = (commit.trial.steps[failed].saw, again.steps[failed].saw)
    (at, _) = now.first_where(sight => not was.has(sight)) else panic("the step saw a wrong byte")

    // The spec allows a drop for only these two causes.
    region = at / 64
    cause = if dropped_writers.get(region) is some(writer) {
      "read {region_label(region)} after {writer} wrote there"
    } else {
      expect commit.suspects.has(region)
      "read stray bytes in {region_label(region)}"
    }

    showed = if commit.trial.shown == "" { "" } else { "; showed{commit.trial.shown}" }
    line = "dropped {commit.number} {order.text()}  # {cause}{showed}\n"
    @output.add(line)
    @listed.push(Listed { number: commit.number, order, line })
    @ever_dropped.push(commit.number)
    drop_count += 1
    for written in commit.trial.written { dropped_writers[written / 64] = commit.number }
  }

  if adjusted_count + drop_count > 0 or not is_after_crash {
    replayed = @commits.size - adjusted_count - drop_count
    adjusted = if adjusted_count > 0 { " {adjusted_count} adjusted," } else { "" }
    @output.add("repaired: {replayed} replayed,{adjusted} {drop_count} dropped\n")
  }

  @memory = @saved
  @commits.clear()
  @suspects.clear()
  @bad_trailers.clear()
}

pub fn Model.checkpoint(edit self) {
  @audit()
  @saved = @memory
  @commits.clear()
  if @loaded.size > @cache_limit { @loaded.clear() }
}

// Begins a new run, which recovers whatever the last one hadn't saved.
pub fn Model.restart(edit self) {
  @script = ""
  @output = ""
  @lately_read.clear()
  @repair(is_after_crash: true)
}

// What `dump` and `dropped` have to print, if the process died now.
pub fn Model.state(self) -> (Text, Text) {
  var recovered = copy self, dump = ""
  recovered.restart()
  for at in 0..384 by 8 {
    value = Int.wrap(recovered.saved.load_le64(at))
    if value != 0 { dump.add("{at / 128}:{at % 128} = {value}\n") }
  }

  (dump, recovered.listed.map(entry => copy entry.line).join(""))
}

pub fn store_state() -> (Text, Text) {
  (dump, dropped) = (run_command("dump db"), run_command("dropped db"))
  expect dump.exit_code == 0 and dropped.exit_code == 0
  (dump.stdout, dropped.stdout)
}

// Runs the model's script on the real store, to a crash or to its end.
pub fn check_run(edit model: Model, crashes: Bool) {
  if not crashes { model.checkpoint() }
  result =
    run_command(model.command(), input: "{model.script}{if crashes { "crash\n" } else { "" }}")
  expect result.exit_code == 0
  expect result.stdout == model.output
  model.restart()
}

// `misread`, `move_total`, `mislead`, `sway` and `settle` make drops, adjustments, doubtful
// refusals, doubtful `if` steps and reentries common, which single lines seldom would.
pub type Event =
  | line(Line)
  | order(Order)
  | spread(Place, Order, Order)
  | misread(Place, to: Place, next: Order)
  | move_total(Place, total: Place, with_it: Step, next: Order)
  | mislead(Place, to: Place, between: Line)
  | sway(Place, Small, is_at_most: Bool, before: Step, after: Step?, next: Order)
  | settle(reentered: Small, dismissed: Small)
  | restart(crashes: Bool)

pub fn Event.lines(self) -> List<Line> {
  match self {
    :line(line) => [line]
    :order(order) => [:order(order)]
    :spread(place, one, other) => [:scribble(place), :order(one), :order(other)]
    :misread(place, to, next) => [
      :scribble(place),
      :order(Order { first: :add(place, to) }),
      :order(next),
    ]
    :move_total(place, total, with_it, next) => [
      :scribble(place),
      :order(Order { first: :add(place, total) }),
      :order(Order { first: :subtract(total, 1), second: with_it }),
      :order(next),
    ]
    :mislead(place, to, between) => [
      :scribble(place),
      :order(Order { first: :carry(place, to) }),
      between,
      :order(Order { first: :need_at_most(to, 3) }),
    ]
    :sway(place, bound, is_at_most, before, after, next) => {
      condition: Step = if is_at_most {
        :if_at_most(place, bound)
      } else {
        :if_at_least(place, bound)
      }

      [
        :scribble(place),
        :order(Order { first: before, second: condition, third: after }),
        :order(next),
      ]
    }
    :settle(reentered, dismissed) => [:reenter(reentered), :audit, :dismiss(dismissed)]
    :restart(_) => []
  }
}

type Events = List<Event> where it.size <= 24

// Makes a store, and runs the events on it and on the model, which this returns.
fn check_history(events: Events, cache_limit: Int, ends_in_crash: Bool) -> Model {
  create("db", pages: 3)
  var model = Model.new(cache_limit)
  for event in events {
    for line in event.lines() { model.perform(line) }
    if event is :restart(crashes) { check_run(edit model, crashes) }
  }

  check_run(edit model, ends_in_crash)
  model
}

test "just the influenced orders are dropped, and each line prints what the model does" (
  events: Events,
  cache_limit: Small,
) with scenarios {
  with_machine(() => {
    model = check_history(events, cache_limit, ends_in_crash: false)
    expect store_state() == model.state()
  })
}

type FewOrders = List<Order> where it.size <= 8

test "wherever a stray amount is added, later orders are adjusted or dropped as in the model" (
  orders: FewOrders,
  ends_in_crash: Bool,
) with scenarios {
  with_machine(() => {
    total = each(Place.all)
    var events: Events = [:misread(:farther, total, Order { first: :subtract(total, 1) })]
    for order in orders { events.push(:order(order)) }

    model = check_history(events, 3, ends_in_crash)
    expect store_state() == model.state()
  })
}

test "whichever way stray bytes turn an if, a repair does what the model does" (
  before: Step,
  after: Step?,
  next: Order,
  ends_in_crash: Bool,
) with scenarios {
  with_machine(() => {
    // The place really holds 2, so the bounds give each pair of a first and a repaired answer.
    events: Events = [
      :order(Order { first: :put(:farther, 2) }),
      :sway(:farther, each(1, 3), each(false, true), before, after, next),
    ]
    model = check_history(events, 3, ends_in_crash)
    expect store_state() == model.state()
  })
}

test "no command harms a store while one of its files is away" (events: Events, ends_in_crash: Bool)
    with scenarios {
  with_machine(() => {
    model = check_history(events, 3, ends_in_crash)
    path = each("db/pages.db", "db/pages.log")
    away = contents(path)
    remove_file(path)
    for command in ["dump db", "dropped db", "run db"] {
      expect run_command(command).exit_code == 1
    }

    _ = run_command("create db --pages 3")

    write_file(path, away)
    expect store_state() == model.state()
  })
}

test "wherever a script is cut, the store is as its whole lines left it" (
  events: Events,
  last: Line,
  cut: u8,
  has_crlf: Bool,
) with scenarios {
  with_machine(() => {
    create("db", pages: 3)
    var model = Model.new(3)
    for line in events.flat_map(event => event.lines()) { model.perform(line) }

    var longer = copy model
    longer.perform(last)
    ending = if has_crlf { "\r\n" } else { "\n" }
    whole_size = model.script.replace("\n", ending).size
    script = longer.script.replace("\n", ending)
    input = script[..whole_size + 1 + cut % (script.size - whole_size - 1)]

    model.checkpoint()
    expect run_command(model.command(), input: input) == scenarios.CommandResult {
      exit_code: 1,
      stdout: model.output,
      stderr: "stray: line {script.count("\n")}: it doesn't end with a newline\n",
    }

    expect store_state() == model.state()
  })
}
