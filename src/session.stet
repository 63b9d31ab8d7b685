// Drives the engine from a script, and reports what happens.
import io
import system { Stdout }
import ./engine { Engine, Limits, NoSuchPage }
import ./log
import ./orders
import ./reports
import ./script { Line, Order, SyntaxError }
import ./store

type Session {
  engine: Engine,
  // What has happened since the last sync. It isn't printed until it's durable.
  output: Text = "",
}

type BadLine { number: Size, reason: LogLine }

pub BadLine is Shown {
  fn text(self) -> LogLine { "line {@number}: {@reason}" }
}

// A bad line ends the run, and the orders before it stand.
pub fn run(path: Path, limits: Limits, take input: io.Reader) {
  // Nothing is reported except by `flush`, which makes it durable first.
  claim never uses Stdout except [Session.flush]

  // The input may come from `dropped`, which has the store until it begins to print.
  folder = store.find(path)
  _ = input.fill(1)

  var session = Session { engine: engine.open(folder, limits) }, line_number: Size = 0
  session.note_repairs()

  loop {
    // The lines that have already arrived share one sync.
    if not input.buffered().has('\n') { session.flush() }
    has_newline = wait_for_newline(edit input)
    text = input.read_line() else break
    line_number += 1

    goes_on = session.handle(text, has_newline) catch e {
      reason: LogLine = match e {
        SyntaxError(error) => error.message
        NoSuchPage(missing) => missing.text()
        else => fail e
      }

      session.checkpoint()
      fail BadLine { number: line_number, reason }
    }

    if not goes_on { return }
  }

  session.checkpoint()
  reports.remind(session.engine.dropped.size)
}

// Buffers all of the next line, and returns false if the input ends first. `read_line` doesn't say.
fn wait_for_newline(edit input: io.Reader) -> Bool {
  var searched = 0
  while input.buffered()[searched..].find('\n') is none {
    searched = input.buffered().size
    if input.fill(searched + 1) == searched { return false }
  }

  true
}

// Returns false if the line says to stop without a checkpoint.
fn Session.handle(edit self, text: [u8], has_newline: Bool) -> Bool {
  line = script.parse_line(text, has_newline) else return true
  match line {
    :order(order) => @run_order(order, none)
    :reenter(number) => @reenter(number)
    :dismiss(number) => @dismiss(number)
    :scribble(number, offset, bytes) => @engine.scribble(number, offset, bytes)
    :audit => {
      @engine.audit()
      @note_repairs()
    }
    :checkpoint => @checkpoint()
    :crash => {
      @flush()
      return false
    }
  }

  if @engine.is_checkpoint_due() { @checkpoint() }
  true
}

fn Session.run_order(edit self, order: Order, settles: Size?) {
  outcome = orders.run(edit @engine, order, settles)
  @note_repairs()
  match outcome {
    :committed(number, shown) => {
      @output.add("committed {number} {order.name}")
      if not shown.is_empty() { @output.add(":{shown}") }
      @output.push('\n')
    }
    :refused(reason) => @output.add("refused {order.name}: {reason}\n")
  }
}

fn Session.reenter(edit self, number: Size) {
  dropped = @engine.dropped.get(number) else return @skip(number)
  @run_order(script.parse_order(dropped.order), number)
}

fn Session.dismiss(edit self, number: Size) {
  if not @engine.dropped.has(number) { return @skip(number) }
  @engine.dismiss(number)
  @output.add("dismissed {number}\n")
}

// This isn't an error, so that a script of reentries can be run again after a crash.
fn Session.skip(edit self, number: Size) {
  @output.add("skipped {number}: it isn't on the list of dropped orders\n")
}

fn Session.checkpoint(edit self) {
  // Orders are reported first, so that they aren't kept without a word if the checkpoint fails.
  @flush()
  @engine.checkpoint()
  @note_repairs()
  @flush()
}

fn Session.flush(edit self) {
  claim before io.write_stdout(_) { log.Writer.sync returned _ }

  @engine.sync()
  if not @output.is_empty() { io.write_stdout(replace(edit @output, "")) }
}

fn Session.note_repairs(edit self) {
  for repair in @engine.take_repairs() { reports.add_repair(edit @output, repair) }
}
