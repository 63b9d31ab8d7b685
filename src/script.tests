import ./helpers { span }

test "each kind of step is read" {
  text = "ann: need 1:0 >= 2; 1:0 -= 2; 2:8 = 0:0 * -2; show 2:8; read 0:1 3; write 3:3839 ff"
  steps: List<Step> = [
    :need(:stored(span(1, 0, 8)), :constant(2)),
    :assign(span(1, 0, 8), :subtract, [:constant(2)]),
    :assign(span(2, 8, 8), :set, [:stored(span(0, 0, 8)), :constant(-2)]),
    :show(span(2, 8, 8)),
    :read_bytes(span(0, 1, 3)),
    :write_bytes(span(3, 3839, 1), [0xff]),
  ]
  expect parse_line("  order\t{text}  # a note") == :order(Order { name: "ann", steps, text })
}

expect parse_line("order if: if -1 >= 1:8") == :order(Order {
  name: "if",
  steps: [:only_if(:constant(-1), :stored(span(1, 8, 8)))],
  text: "if: if -1 >= 1:8",
})

expect parse_line("scribble 2:63 00Ff") == :scribble(2, 63, [0, 0xff])
expect parse_line("audit") == :audit
expect parse_line("checkpoint") == :checkpoint
expect parse_line("crash") == :crash
expect parse_line("  # nothing") is none

fn error_in(line: [u8]) -> SyntaxError? {
  _ = parse_line(line) catch e { return e }
  none
}

test error_in {
  [0xff]                               => :not_utf8
  "audit now"                          => :unknown_line
  "reenter -1"                         => :bad_order_number
  "order"                              => :bad_name
  "order show 0:0"                     => :bad_name
  "order : show 0:0"                   => :bad_name
  "order a:"                           => :unknown_step
  "order a: 0:0 ="                     => :unknown_step
  "order a: 0:0 = 1 + 2"               => :unknown_step
  "order a: 0:0 = 1 *"                 => :unknown_step
  "order a: if"                        => :unknown_step
  "order a: if 0:0 > 1"                => :unknown_step
  "order a: if 0:0 >= 1 * 2"           => :unknown_step
  "order a: if 0 >= 1;"                => :unknown_step
  "order a: if 0 >= x"                 => :bad_number
  "order a: if 0 >= 1; show 0:3833"    => :outside_page
  "order a: show 12"                   => :bad_place
  "order a: show 0:-8"                 => :bad_place
  "order a: show 4294967296:0"         => :bad_place
  "order a: 0:0 = 9223372036854775808" => :bad_number
  "order a: write 0:0 abc"             => :bad_hex
  "order a: show 0:3832"               => none
  "order a: show 0:3833"               => :outside_page
  "order a: read 0:0 0"                => :outside_page
  "order a: read 0:0 3840"             => none
  "order a: read 0:0 3841"             => :outside_page
  "order a: write 0:3840 ff"           => :outside_page
  "scribble 0:4095 ff"                 => none
  "scribble 0:4095 ffff"               => :outside_image
  "scribble x:0 ff"                    => :bad_place
}
