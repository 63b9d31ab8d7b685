import ./helpers { blank_cache, patch, span }

test "a read is noted for each region, without the transaction's own bytes" {
  var cache = blank_cache(1), transaction = Transaction.new()
  cache.scribble(0, 61, "abcdef")
  transaction.write(span(0, 62, 1), "X")
  expect transaction.read(cache, span(0, 61, 6)) == "aXcdef".bytes
  expect transaction.reads == [patch(0, 61, "a"), patch(0, 63, "c"), patch(0, 64, "def")]
}

type Step = look(offset: u8, extra: u8) | fill(offset: u8, extra: u8, byte: u8) | commit

test "transactions agree with a plain array of bytes" (steps: List<Step>) {
  var cache = blank_cache(1), transaction = Transaction.new(), model = [u8(0); 512]
  for step in steps {
    match step {
      :look(offset, extra) => {
        size = Int(extra) + 1
        expect transaction.read(cache, span(0, offset, size)) == model[offset..Int(offset) + size]
      }
      :fill(offset, extra, byte) => {
        bytes = List.filled_by(Int(extra) + 1, i => byte +% u8(i))
        transaction.write(span(0, offset, bytes.size), bytes)
        model[offset..Int(offset) + bytes.size].copy_from(bytes)
      }
      :commit => {
        expect cache.apply(transaction.writes)
        expect cache.page(0).image[..512] == model[..] and cache.audit().is_empty()
        transaction = Transaction.new()
      }
    }
  }
}
