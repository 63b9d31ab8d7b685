// The pages that a step reads, in order, if each place holds 2^32.
fn pages_read(text: Str) -> List<u32> {
  var pages = List<u32>()
  _ = effect_of(script.parse_order("o: {text}").steps[0], span => {
    pages.push(span.page)
    bytes_of(1 << 32)
  }) catch Refusal(_) {}

  pages
}

expect pages_read("need 1:0 >= 2:0") == [1, 2]
expect pages_read("if 1:0 >= 2:0") == [1, 2]
expect pages_read("1:0 = 2:0 * 0 * 3:0") == [2, 3]
expect pages_read("1:0 -= 2:0 * 0 * 3:0") == [2, 3, 1]

// Nothing is read after an overflow, so a missing page there isn't the reason for the refusal.
expect pages_read("1:0 += 2:0 * 3:0 * 4:0") == [2, 3]
