// Parses the lines that `stray run` takes. README.md describes them.
import codec
import ./address { Span }
import ./page { PageNumber, image_size, usable_size }

pub const number_size = 8

pub type Line =
  | order(Order)
  | reenter(Size)
  | dismiss(Size)
  | scribble(PageNumber, offset: Size, List<u8>)
  | audit
  | checkpoint
  | crash

// `text` is the order as it was written, from its name on.
pub data Order { name: Text, steps: List<Step>, text: Text }

pub type Step =
  | assign(Span, Operator, factors: List<Value>)
  | need(Value, at_least: Value)
  | only_if(Value, at_least: Value)
  | show(Span)
  | read_bytes(Span)
  | write_bytes(Span, List<u8>)

pub type Operator = set | add | subtract
pub type Value = constant(Int) | stored(Span)

pub table SyntaxError | message: LogLine {
  no_newline          | "it doesn't end with a newline"
  not_utf8            | "it isn't UTF-8"
  unknown_line        | "expected order, reenter N, dismiss N, scribble PLACE HEX, audit, checkpoint or crash"
  bad_name            | "expected order NAME: STEP; STEP; ..."
  unknown_step        | "a step is PLACE = VALUE (or += or -=), need, if, show, read or write"
  bad_place           | "expected a place, as PAGE:OFFSET"
  bad_number          | "expected a whole number that fits in 64 bits"
  bad_order_number    | "expected the number of a dropped order"
  bad_hex             | "expected bytes, as pairs of hex digits"
  outside_page        | "expected 1 or more bytes, within the 3,840 of a page"
  outside_image       | "expected a scribble within the 4,096 bytes of a page and its checksums"
}

// Returns none for a line that's blank, or only a comment. Any other may be just the start of what
// its writer meant, unless a newline came after it.
pub fn parse_line(line: [u8], has_newline: Bool = true) -> Line? {
  if not has_newline and not line.cut('#').0.trim().is_empty() { fail SyntaxError.no_newline }

  whole = line.utf8() else fail SyntaxError.not_utf8
  text = whole.cut('#').0.trim()
  keyword = try text.words().first()
  if keyword == "order" { return :order(parse_order(text.trim_prefix("order").trim())) }

  match text.words().list() {
    ["reenter", number] => :reenter(parse_order_number(number))
    ["dismiss", number] => :dismiss(parse_order_number(number))
    ["scribble", place, hex] => {
      bytes = parse_hex(hex)
      (number, offset) = parse_place(place)
      if bytes.size > image_size or offset > u64(image_size - bytes.size) {
        fail SyntaxError.outside_image
      }

      :scribble(number, Int(offset), bytes)
    }
    ["audit"] => :audit
    ["checkpoint"] => :checkpoint
    ["crash"] => :crash
    else => fail SyntaxError.unknown_line
  }
}

pub fn parse_order(text: Str) -> Order {
  (name, some(body)) = text.cut(':') else fail SyntaxError.bad_name
  if name.is_empty() or name.chars.any(c => c.is_space() or c.is_unsafe_to_print()) {
    fail SyntaxError.bad_name
  }

  var steps = List<Step>()
  for step in body.split(';') { steps.push(parse_step(step.words().list())) }

  Order { name, steps, text }
}

fn parse_step(words: [Str]) -> Step {
  match words {
    ["need", value, ">=", least] => :need(parse_value(value), parse_value(least))
    ["if", value, ">=", least] => :only_if(parse_value(value), parse_value(least))
    ["show", place] => :show(parse_span(place, number_size))
    ["read", place, size] => :read_bytes(parse_span(place, parse_number(size)))
    ["write", place, hex] => {
      bytes = parse_hex(hex)
      :write_bytes(parse_span(place, bytes.size), bytes)
    }
    [place, sign, ..] if operator_of(sign) is some(operator) =>
      :assign(parse_span(place, number_size), operator, parse_product(words[2..]))
    else => fail SyntaxError.unknown_step
  }
}

table operator_of(sign: Str) -> Operator? {
  "="  => :set
  "+=" => :add
  "-=" => :subtract
  else => none
}

// Reads one value, or several with `*` between them.
fn parse_product(words: [Str]) -> List<Value> {
  if words.size % 2 == 0 { fail SyntaxError.unknown_step }

  var factors = List<Value>()
  for i, word in words {
    if i % 2 == 0 {
      factors.push(parse_value(word))
    } else if word != "*" {
      fail SyntaxError.unknown_step
    }
  }

  factors
}

fn parse_value(word: Str) -> Value {
  if word.has(':') { :stored(parse_span(word, number_size)) } else { :constant(parse_number(word)) }
}

fn parse_number(word: Str) -> Int { word.to_int() else fail SyntaxError.bad_number }

fn parse_order_number(word: Str) -> Size {
  number = word.to_u64() else fail SyntaxError.bad_order_number
  Size.of(number) else fail SyntaxError.bad_order_number
}

fn parse_hex(word: Str) -> List<u8> { codec.from_hex(word) else fail SyntaxError.bad_hex }

fn parse_place(place: Str) -> (PageNumber, u64) {
  (page_digits, some(offset_digits)) = place.cut(':') else fail SyntaxError.bad_place
  number = page_digits.to_u64() else fail SyntaxError.bad_place
  offset = offset_digits.to_u64() else fail SyntaxError.bad_place

  (u32.of(number) else fail SyntaxError.bad_place, offset)
}

fn parse_span(place: Str, size: Int) -> Span {
  (number, offset) = parse_place(place)
  if size < 1 or size > usable_size or offset > u64(usable_size - size) {
    fail SyntaxError.outside_page
  }

  Span { page: number, offset: Int(offset), size }
}
