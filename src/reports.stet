// The reports on a store: its repairs, its list of dropped orders and the numbers in its pages.
import io
import ./data_file { DataFileError }
import ./engine { Repair }
import ./log { Dropped }
import ./page { Page, PageNumber, usable_size }
import ./script { number_size }
import ./steps { number_in }
import ./view

// Adds the lines that report a repair.
pub fn add_repair(edit output: Text, repair: Repair) {
  for part in repair.suspects { output.add("suspect {part}\n") }
  for order in repair.dropped { output.add("{describe(order)}\n") }
  output.add("repaired: {repair.replayed} replayed, ")
  if repair.adjusted > 0 { output.add("{repair.adjusted} adjusted, ") }
  output.add("{repair.dropped.size} dropped\n")
}

// Returns the line that reports a dropped order.
fn describe(dropped: Dropped) -> Text {
  cause = if dropped.after is some(writer) {
    "read {dropped.region} after {writer} wrote there"
  } else {
    "read stray bytes in {dropped.region}"
  }

  showed = if dropped.shown.is_empty() { "" } else { "; showed{dropped.shown}" }
  "dropped {dropped.number} {dropped.order}  # {cause}{showed}"
}

// A repair's own report is lost if the process is killed just after it, so later runs say this.
pub fn remind(dropped_count: Size) {
  if dropped_count == 0 { return }
  count = dropped_count.with_noun("order", "orders")
  io.print_error("stray: {count} to reenter, which `stray dropped` lists")
}

// It lets go of the store before it prints, so that the list can be piped to `run`.
pub fn list_dropped(folder: Path) {
  orders = view.open(folder).into_dropped()
  for order in orders { Console.print(describe(order)) }
}

// Prints every good page, and names the others. Returns the exit code, which is 1 if there are any.
pub fn dump(folder: Path) -> u8 {
  opened = view.open(folder)
  remind(opened.dropped.size)

  var exit_code: u8 = 0
  for index in 0..opened.page_count() {
    number = u32(index)
    saved = opened.page(number) catch e {
      exit_code = match e {
        DataFileError(damage) => io.report(1, "stray: {damage}")
        io.Error(failure) => io.report(1, "stray: page {number} can't be read: {failure}")
      }

      continue
    }

    print_numbers(number, saved)
  }

  exit_code
}

// Prints each aligned number in the page that isn't 0.
fn print_numbers(number: PageNumber, saved: Page) {
  for index in 0..usable_size / number_size {
    offset = index * number_size
    value = number_in(saved.image[offset..offset + number_size])
    if value != 0 { Console.print("{number}:{offset} = {value}") }
  }
}
