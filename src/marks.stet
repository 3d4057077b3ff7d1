// A store's second file, which says how much of the log a run may have reported. The log alone
// can't say that, since damage to its end looks just like a torn write.
//
// It has two slots, which are written in turn, so a crash can spoil only the one that says less.
// A slot has the mark's size in 8 bytes, the mark's checksum in 4, and its own in 4.
import crc
import io

pub const file_name = "commits.mark"
const slot_size = 16
const slot_offsets = [0, 4096]  // Each has a block of the disk to itself.

// The size and checksum of the payloads of a log's first frames. A seal adds nothing to either, so
// one can be rewritten under a mark. The checksum tells this log from another that's as long.
pub data Mark { size: Size = 0, checksum: u32 = 0 }

// Neither slot can be read, which no crash can cause.
pub data DamagedMark {}

// This mark covers what the earlier one does, and then just these bytes.
pub spec fn Mark.follows(self, earlier: Mark, payloads: [u8]) -> Bool {
  @size == earlier.size + payloads.size and @checksum == crc.crc32_of(earlier.checksum, payloads)
}

// A payload that comes after the earlier mark gets as far as this one, but doesn't match it.
pub spec fn Mark.rules_out(self, earlier: Mark, payload: [u8]) -> Bool {
  earlier.size < @size <= earlier.size + payload.size and not @follows(earlier, payload)
}

// Returns the mark of a log that has one more frame.
pub fn Mark.extended(self, payload: [u8]) -> Mark {
  claim result.follows(self, payload)

  Mark { size: @size + payload.size, checksum: crc.crc32(@checksum, payload) }
}

fn encode(mark: Mark) -> List<u8> {
  var slot = List<u8>()
  slot.put_le64(u64(mark.size))
  slot.put_le32(mark.checksum)
  slot.put_le32(crc.crc32c(0, slot))
  slot
}

fn decode(slot: [u8]) -> Mark? {
  if try slot.le32(12) != crc.crc32c(0, slot[..12]) { return none }
  Mark { size: try Size.of(try slot.le64(0)), checksum: try slot.le32(8) }
}

pub fn exists(folder: Path) -> Bool { io.exists("{folder}/{file_name}") }

// Returns the store's mark, or none if no run has protected the store yet.
pub fn read(folder: Path) -> Mark? {
  if not exists(folder) { return none }
  file = io.open("{folder}/{file_name}")
  found = slot_offsets.filter_map(offset => decode(try file.read_exact(offset, slot_size)))
  latest = found.max_by(mark => mark.size) else fail DamagedMark {}
  latest
}

// The file, open for a run that has the store to itself. `mark` is durable.
pub type MarkFile { file: io.File, pub readonly mark: Mark, next_slot: Slot = 0 }
type Slot = Int where 0 <= it <= 1

// Replaces any file that's there, since a slot whose sync once failed may not be on the disk.
pub fn create(folder: Path, mark: Mark) -> MarkFile {
  claim if succeeds { result.mark == mark and io.save(durable: true) returned _ }

  var contents = List<u8>()
  for offset in slot_offsets {
    contents.grow_to(offset, 0)
    contents.append(encode(mark))
  }

  path: Path = "{folder}/{file_name}"
  io.save(path, contents)
  MarkFile { file: io.open_to_write(path, create: false), mark }
}

// Makes the mark cover one more payload, whose frame has to have been synced.
pub fn MarkFile.advance(edit self, payload: [u8]) {
  claim if succeeds {
    @mark.follows(old @mark, payload) and io.File.sync returned _
  }

  mark = @mark.extended(payload)
  @file.write_at(slot_offsets[@next_slot], encode(mark))
  @file.sync()
  (@mark, @next_slot) = (mark, 1 - @next_slot)
}
