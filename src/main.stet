// stray: a pager that detects stray writes, and undoes just the orders that they influenced.
import ./page

fn main() { Console.print("a page holds {page.usable_size} bytes") }
