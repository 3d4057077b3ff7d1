import system { FakeDisk }

with Fs, Disk, FileInfo, FileControl = FakeDisk.new()

const path = "db/commits.mark"

fn mark_of(payloads: Str) -> Mark {
  Mark { size: payloads.size, checksum: crc.crc32(0, payloads) }
}

fn advanced_by(payloads: [Text]) -> MarkFile {
  io.make_folders("db")
  var file = create("db", Mark {})
  for payload in payloads { file.advance(payload) }
  file
}

test "a store has no mark at first, and then that of all its payloads" (payloads: List<Text>) {
  expect read("db") is none
  _ = advanced_by(payloads)
  Disk.restart(0)
  expect read("db") == mark_of(payloads.join(""))
}

test "a power cut leaves the old mark or the new one" {
  count = each(0..4)
  var file = advanced_by(List.filled(count, "a"))
  Disk.garbles_torn_writes = true
  Disk.power_loss_after = each(0..2)
  expect file.advance("b") fails io.Error { .. }
  Disk.restart(each(0..32))

  before = "a".repeat(count)
  expect read("db") == mark_of(before) or read("db") == mark_of("{before}b")
}

test "one good slot is enough, and none is damage" {
  _ = advanced_by(["a", "b"])
  at = each(0..slot_size)
  Fs.files[path][slot_offsets[1] + at] ^= 1
  expect read("db") == mark_of("a")
  Fs.files[path][at] ^= 1
  expect read("db") fails DamagedMark {}
}

test "an empty or zeroed file is damage" {
  Fs.files[path] = List.filled(each(0, 5000), u8(0))
  expect read("db") fails DamagedMark {}
}
