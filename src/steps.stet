// Works out what one step of an order does, from the bytes that it reads.
import codec
import ./address { Span }
import ./script { Operator, Step, Value, number_size }

pub type Refusal { pub readonly reason: Text }

pub type Effect =
  | nothing
  // What a false `if` does. The steps before it stand, and the rest are skipped.
  | stop
  | show(Text)
  | write(Span, List<u8>)
  // What `+=` or `-=` does. The bytes are the number that it leaves.
  | change(Span, List<u8>, amount: Int)

// It reads from left to right, except that `+=` and `-=` read the number that they change last.
pub fn effect_of<E>(step: Step, look: fn(Span) -> List<u8> fails E) -> Effect {
  match step {
    :assign(span, operator, factors) => {
      amount = product(factors, look)
      result = match operator {
        :set => return :write(span, bytes_of(amount))
        :add => number_in(look(span)).checked_add(amount)
        :subtract => number_in(look(span)).checked_sub(amount)
      }

      :change(span, bytes_of(in_range(result)), amount)
    }
    :need(value, at_least) => {
      found = evaluate(value, look)
      least = evaluate(at_least, look)
      if found < least { fail Refusal { reason: "{found} is less than {least}" } }
      :nothing
    }
    :only_if(value, at_least) => {
      found = evaluate(value, look)
      if found < evaluate(at_least, look) { :stop } else { :nothing }
    }
    :show(span) => :show("{number_in(look(span))}")
    :read_bytes(span) => :show(codec.hex(look(span)))
    :write_bytes(span, bytes) => :write(span, bytes)
  }
}

// Whether `+=` or `-=` of this amount turns the one number into the other.
pub spec fn is_changed(before: [u8], operator: Operator, amount: Int, after: [u8]) -> Bool {
  before.size == number_size
    and Int.of(number_in(before) + if operator is :add { amount } else { -amount }) is some(number)
    and after == u64.wrap(number).le_bytes()[..]
}

fn in_range(result: Int?) -> Int {
  result else fail Refusal { reason: "a result doesn't fit in 64 bits" }
}

fn product<E>(factors: [Value], look: fn(Span) -> List<u8> fails E) -> Int {
  var product = 1
  for factor in factors {
    product = in_range(product.checked_mul(evaluate(factor, look)))
  }

  product
}

fn evaluate<E>(value: Value, look: fn(Span) -> List<u8> fails E) -> Int {
  match value {
    :constant(number) => number
    :stored(span) => number_in(look(span))
  }
}

// A number is signed and little-endian.
pub fn number_in(bytes: [u8]) -> Int { Int.wrap(bytes.load_le64(0)) }
fn bytes_of(number: Int) -> List<u8> { copy u64.wrap(number).le_bytes()[..] }
