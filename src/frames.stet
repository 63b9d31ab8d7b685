// Splits a log into checksummed frames, and tells a torn last frame from damage.
//
// A frame is its payload's size (8 bytes), the payload's CRC (4), the header's CRC (4) and the
// payload. The header's CRC also covers the frame's offset and the log's generation, so that
// neither an order's bytes nor those which another log left on the disk pass for a frame.
import crc

pub const header_size = 16

fn header_checksum(fields: [u8], generation: u64, offset: Size) -> u32 {
  salt = crc.crc32c(crc.crc32c(0, generation.le_bytes()), u64(offset).le_bytes())
  crc.crc32c(salt, fields)
}

// Returns the frame that holds `payload` at this offset of a log.
pub fn wrap(payload: [u8], generation: u64, offset: Size) -> List<u8> {
  var frame = List<u8>()
  frame.put_le64(u64(payload.size))
  frame.put_le32(crc.crc32c(0, payload))
  frame.put_le32(header_checksum(frame, generation, offset))
  frame.extend(payload)

  frame
}

fn header_at(log: [u8], generation: u64, offset: Size) -> [u8]? {
  header = try log.slice(offset, offset + header_size)
  if header.load_le32(12) != header_checksum(header[..12], generation, offset) { return none }

  header
}

// Returns the payload of the frame at `offset`, or none if there isn't a whole one.
pub fn payload_at(log: [u8], generation: u64, offset: Size) -> [u8]? {
  header = try header_at(log, generation, offset)
  rest = log[offset + header_size..]
  payload = try rest.slice(0, try Int.of(header.load_le64(0)))
  if crc.crc32c(0, payload) != header.load_le32(8) { return none }

  payload
}

// Returns whether another frame was begun after the one at `offset`. A frame is synced before the
// next is written, so if it's bad then a crash can't be the cause.
pub fn has_frame_after(log: [u8], generation: u64, offset: Size) -> Bool {
  // A kill or a full disk leaves the start of a frame. That's never damage, whatever it holds.
  claim every payload: List<u8> {
    if wrap(payload, generation, offset) returns frame
        and offset <= log.size
        and log[offset..].is_prefix_of(frame) {
      not result
    }
  }

  // Nor are the zeros that a power cut can leave in its place.
  claim if every at in offset..log.size { log[at] == 0 } { not result }

  // A frame that had anything written after it was synced, so it's never given up as torn while its
  // header is there to show that.
  claim every payload: List<u8> {
    if wrap(payload, generation, offset) returns frame
        and not payload.is_empty()
        and appears_at(log, frame[..header_size], offset)
        and offset + frame.size < log.size {
      result
    }
  }

  // A good header says where the frame ends. No batch is empty, and zeros can pass for one that is.
  if header_at(log, generation, offset) is some(header) and header.load_le64(0) > 0 {
    return header.load_le64(0) < u64(log.size - offset - header_size)
  }

  any later in offset + 1..log.size {
    payload_at(log, generation, later) is some(payload) and not payload.is_empty()
  }
}

// A frame that's in its place reads back, whatever is around it.
pub proof fn reads_back(log: [u8], payload: [u8], generation: u64, offset: Size) {
  claim if wrap(payload, generation, offset) returns frame and appears_at(log, frame, offset) {
    frame.size == header_size + payload.size and payload_at(log, generation, offset) == payload
  }
}

test "a frame only reads back in its own place" (payload: List<u8>, generation: u64) {
  frame = wrap(payload, generation, 3)
  expect payload_at(concat(["abc", frame]), generation, 3) == payload[..]
  expect payload_at(concat(["abc", frame]), generation ^ 1, 3) is none
  expect payload_at(frame, generation, 0) is none
}
