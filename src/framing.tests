import system { FakeDisk }

with Fs, Disk, FileInfo, FileControl = FakeDisk.new()

fn framed(payloads: [Text]) -> List<u8> {
  var bytes = List<u8>()
  for payload in payloads { bytes.append(encode(bytes.size, payload)) }
  bytes
}

fn read_back(bytes: [u8]) -> (List<Text>, Int) {
  Fs.files["frames"] = copy bytes
  file = io.open("frames")
  var frames = Reader.new(file, 0, none), payloads = List<Text>()
  while frames.next(file) is some(payload) { payloads.push(payload.utf8_lossy()) }
  (payloads, frames.offset)
}

test "frames read back as they were written" (payloads: List<Text>) {
  bytes = framed(payloads)
  expect read_back(bytes) == (payloads, bytes.size)
}

test "a last frame that's cut short, zeroed or garbled is left out" {
  whole = framed(["one", "two"])
  for at in 19..whole.size {
    var garbled = copy whole
    garbled[at] ^= 0x10
    zeroed = concat([whole[..at], List.filled(whole.size - at, u8(0))])
    expect read_back(whole[..at]) == (["one"], 19)
    expect read_back(zeroed) == (["one"], 19)
    expect read_back(garbled) == (["one"], 19)
  }
}

test "any flipped bit in an earlier frame is damage" {
  for bit in 0..19 * 8 {
    var bytes = framed(["one", "two", ""])
    bytes[19 + bit / 8] ^= u8(1 << (bit % 8))
    expect read_back(bytes) fails Damaged { offset: 19 }
  }
}

test "damage is found when the next header straddles two windows of the search" {
  var bytes = framed(["x".repeat(search_window - each(0, 14, 15, 16, 24, 32)), ""])
  bytes[0] ^= 1
  expect read_back(bytes) fails Damaged { offset: 0 }
}

test "a frame that's repeated isn't read twice" {
  expect read_back(framed(["one"]) + framed(["one"])) == (["one"], 19)
}
