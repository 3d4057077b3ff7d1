// Checksummed frames in a file that only grows. Each frame is synced before the next is written, so
// a crash can tear only the last one. A bad frame with anything after it is therefore damage, and
// so is one that's bad or missing though the file's mark covers it.
//
// A seal is a frame with no payload. At the file's end, it shows that all before it is synced.
//
// A header has the payload's size in 8 bytes, the payload's checksum in 4, and its own in 4.
import crc
import io
import ./marks { Mark }

pub const header_size = 16
const search_window = 1 << 16

// The file had been synced past this offset, and what's there now isn't what was written.
pub data Damaged { offset: Size }

data Header { payload_size: Size, checksum: u32 }

// The bytes of a frame, for claims.
pub spec fn frame_of(offset: Int, payload: [u8]) -> [u8] {
  opaque

  claim result.size == header_size + payload.size

  fields = u64.wrap(payload.size).le_bytes()[..] + crc.crc32c_of(0, payload).le_bytes()[..]
  checksum = crc.crc32c_of(crc.crc32c_of(0, u64.wrap(offset).le_bytes()), fields)
  fields + checksum.le_bytes()[..] + payload
}

// The payload of the frame at this offset, if a whole one is there.
pub spec fn payload_at(contents: [u8], offset: Int) -> [u8]? {
  opaque

  claim if result is some(payload) { offset + header_size + payload.size <= contents.size }

  header = try contents.slice(offset, offset + header_size)
  size = Int(try header.le64(0))
  payload = try contents.slice(offset + header_size, offset + header_size + size)
  checksum = crc.crc32c_of(crc.crc32c_of(0, u64.wrap(offset).le_bytes()), header[..12])
  if header.le32(12) != checksum or header.le32(8) != crc.crc32c_of(0, payload) { return none }
  payload
}

// A frame reads back as it was written, whatever is around it.
pub proof fn frame_reads_back(contents: [u8], offset: Int, payload: [u8]) {
  require contents.size <= Size.max_items(), appears_at(contents, frame_of(offset, payload), offset)
  claim payload_at(contents, offset) == payload
}

// Where the frame at this offset ends, if its header is there.
pub spec fn declared_end(contents: [u8], offset: Int) -> Int? {
  header = try contents.slice(offset, offset + header_size)
  size = try Size.of(try header.le64(0))
  checksum = crc.crc32c_of(crc.crc32c_of(0, u64.wrap(offset).le_bytes()), header[..12])
  if header.le32(12) != checksum { return none }
  offset + header_size + size
}

// The file ends before the frame at this offset does, as when a kill has stopped its write.
pub spec fn is_cut_short(contents: [u8], offset: Int) -> Bool {
  opaque

  claim if result { payload_at(contents, offset) is none }
  claim if offset == contents.size { result }

  contents.size < (declared_end(contents, offset) else offset + header_size)
}

// The file goes on past the frame at this offset, so that frame had been synced.
pub spec fn is_followed(contents: [u8], offset: Int) -> Bool {
  declared_end(contents, offset) is some(end) and end < contents.size
}

// Those two mean what they say of any frame that was written, whatever its payload spells.
pub proof fn header_gives_extent(contents: [u8], offset: Size, payload: [u8], kept: Size) {
  require payload.size <= Size.max_items(), kept <= header_size + payload.size
  require appears_at(contents, frame_of(offset, payload)[..kept], offset)
  claim if contents.size == offset + kept and kept < header_size + payload.size {
    is_cut_short(contents, offset)
  }

  claim if kept >= header_size and contents.size > offset + header_size + payload.size {
    is_followed(contents, offset)
  }
}

// Returns the bytes of a frame that will be written at this offset.
pub fn encode(offset: Size, payload: [u8]) -> List<u8> {
  claim result == frame_of(offset, payload)

  var frame = List<u8>()
  frame.put_le64(u64(payload.size))
  frame.put_le32(crc.crc32c(0, payload))
  frame.put_le32(header_checksum(offset, frame))
  frame.extend(payload)
  frame
}

// It covers the offset, so that a frame which has been moved or repeated isn't accepted.
fn header_checksum(offset: Size, fields: [u8]) -> u32 {
  crc.crc32c(crc.crc32c(0, u64(offset).le_bytes()), fields)
}

fn decode_header(offset: Size, bytes: [u8]) -> Header? {
  payload_size = try Size.of(try bytes.le64(0))
  if try bytes.le32(12) != header_checksum(offset, bytes[..12]) { return none }
  Header { payload_size, checksum: try bytes.le32(8) }
}

// Reads a file's frames in order. `offset` is where the last one that it returned ends.
pub type Reader {
  pub readonly offset: Size,
  pub readonly file_size: Size,
  pub readonly mark: Mark?,              // What the file has to have, if that's known.
  pub readonly reached: Mark = Mark {},  // The mark of the payloads so far.
}

pub fn Reader.new(file: io.File, start: Size, mark: Mark?) -> Reader {
  Reader { offset: start, file_size: file.size(), mark }
}

// The payloads so far begin with all that the mark covers, or there's no mark.
pub fn Reader.has_met_mark(self) -> Bool { @reached.size >= (@mark?.size else 0) }

// Returns the next payload. If there's none, what's left is a write that a crash cut short.
pub fn Reader.next(edit self, file: io.File) -> List<u8>? {
  claim never uses files except [files.read]
  claim @file_size == old @file_size and @mark == old @mark
  claim if succeeds {
    if result is some(payload) {
      @offset == old @offset + header_size + payload.size
        and @reached.follows(old @reached, payload)
    } else {
      @offset == old @offset and @reached == old @reached
    }
  }

  // It never ends short of the mark, and only gets past it by payloads that have just that mark.
  claim if succeeds and result is none { @has_met_mark() }
  claim if succeeds and @has_met_mark() and not (old self).has_met_mark() { @mark == @reached }

  // Past the mark, a write that was cut short is never called damage. Nor is a whole frame, unless
  // it disagrees with the mark. A frame that was synced is never called a torn end.
  claim every contents: List<u8> {
    if io.holds(file.name, contents) and @file_size == contents.size {
      if succeeds {
        result == payload_at(contents, old @offset)
          and (result is not none or not is_followed(contents, old @offset))
      } else if fails Damaged(_) {
        if payload_at(contents, old @offset) is some(payload) {
          @mark is some(mark) and mark.rules_out(old @reached, payload)
        } else {
          not (is_cut_short(contents, old @offset) and (old self).has_met_mark())
        }
      } else {
        true
      }
    }
  }

  (offset, is_marked) = (@offset, not @has_met_mark())
  payload = @whole_payload(file) else {
    if is_marked { fail Damaged { offset } }
    return none
  }

  @offset += header_size + payload.size
  @reached = @reached.extended(payload)
  if is_marked and @has_met_mark() and @mark != @reached { fail Damaged { offset } }
  payload
}

// Reads the frame at the offset. Returns none if it's bad or missing, and may be the file's last.
fn Reader.whole_payload(self, file: io.File) -> List<u8>? {
  header = decode_header(@offset, try file.read_exact(@offset, header_size)) else {
    // With no mark, only a later frame can show that this one was synced. It could be anywhere.
    if @mark is none and has_header_after(file, @offset, @file_size) {
      fail Damaged { offset: @offset }
    }

    return none
  }

  end = @offset + header_size + header.payload_size
  if end > @file_size { return none }
  payload =
    file.read_exact(@offset + header_size, header.payload_size) else fail file.error(:changed)

  if crc.crc32c(0, payload) != header.checksum {
    if end < @file_size { fail Damaged { offset: @offset } }
    return none
  }

  payload
}

// True if the file ends with a seal.
pub fn is_sealed(file: io.File) -> Bool {
  offset = Size.of(file.size() - header_size) else return false
  file.read_exact(offset, header_size) == encode(offset, [])
}

fn has_header_after(file: io.File, offset: Size, size: Size) -> Bool {
  for from in offset + 1..size by search_window {
    wanted = min(search_window + header_size, size - from)
    bytes = file.read_exact(from, wanted) else fail file.error(:changed)
    for at in 0..bytes.size {
      if decode_header(from + at, bytes[at..]) is not none { return true }
    }
  }

  false
}
