// The terms and lemmas that the proofs in replaying.stet use along the way.
part of commit_log

// The number of commits in the first `count` batches.
spec fn Image.commits_before(self, count: Int) -> Int {
  commits_in(@batches.first_items(count)).size
}

// After `done` frames, a reader is at this offset and has passed on this many commits.
spec fn Image.has_reached(self, done: Int, offset: Int, commits: Int) -> Bool {
  if done <= @batches.size {
    offset == @end_of(done) and commits == @commits_before(done)
  } else {
    offset >= @end_of(@batches.size) and commits >= commits_in(@batches).size
  }
}

// What that reader finds next, if there's another batch.
spec fn Image.is_next(self, done: Int, offset: Int, commits: Int) -> Bool {
  batch = @batches.get(done) else return false
  framing.payload_at(@contents, offset) == payload_of(batch)
    and @end_of(done + 1) == offset + framing.header_size + payload_of(batch).size
    and @commits_before(done + 1) == commits + batch.size
    and commits + batch.size <= commits_in(@batches).size
    and every i, commit in batch {
      identical(commits_in(@batches).get(commits + i), some(commit))
    }
}

// That reader has met the store's mark by the last batch, and no batch disagrees with it.
spec fn Image.leads_to_mark(self, done: Int, reached: Mark, mark: Mark?) -> Bool {
  batch = @batches.get(done) else return not @goes_with(mark) or reached.size >= (mark?.size else 0)
  @payloads_before(done + 1).size == reached.size + payload_of(batch).size
    and crc.crc32_of(0, @payloads_before(done + 1))
      == crc.crc32_of(reached.checksum, payload_of(batch))
    and not (@goes_with(mark)
      and mark is some(saved)
      and saved.rules_out(reached, payload_of(batch)))
}

// In the batch's payload, the first `count` commits end at `at`.
spec fn starts_at(batch: [Commit], count: Int, at: Int) -> Bool {
  0 <= count <= batch.size and at == payload_of(batch[..count]).size
}

spec fn is_spelled_at(batch: [Commit], index: Int, payload: [u8], at: Int) -> Bool {
  commit = batch.get(index) else return false
  end = payload_of(batch[..=index]).size
  payload.slice(at, end) is some(spelling) and bytes.spells(spelling, commit)
}

proof fn batch_reads_back(image: Image, index: Int) {
  require image.is_valid(), 0 <= index < image.batches.size
  claim framing.payload_at(image.contents, image.end_of(index)) == payload_of(image.batches[index])
  claim image.end_of(index + 1)
    == image.end_of(index) + framing.header_size + payload_of(image.batches[index]).size
  decreases image.batches.size

  if index < image.batches.size - 1 {
    batch_reads_back(Image { ..image, batches: image.batches[..image.batches.size - 1] }, index)
  } else {
    framing.frame_reads_back(image.contents, image.end_of(index), payload_of(image.batches[index]))
  }
}

proof fn batch_is_next(image: Image, index: Int) {
  require 0 <= index < image.batches.size
  claim image.commits_before(index + 1) == image.commits_before(index) + image.batches[index].size
  claim image.commits_before(index + 1) <= commits_in(image.batches).size
  claim every i, commit in image.batches[index] {
    identical(commits_in(image.batches)[image.commits_before(index) + i], commit)
  }

  decreases image.batches.size

  if index < image.batches.size - 1 {
    batch_is_next(Image { ..image, batches: image.batches[..image.batches.size - 1] }, index)
  }
}

proof fn mark_is_ahead(image: Image, done: Int, reached: Mark, mark: Mark?) {
  require image.has_mark_at(done, reached)
  claim image.leads_to_mark(done, reached, mark)

  if done < image.marked <= image.batches.size { payloads_grow(image, done + 1, image.marked) }
}

proof fn payloads_grow(image: Image, fewer: Int, more: Int) {
  require 0 <= fewer <= more <= image.batches.size
  claim image.payloads_before(fewer).size < image.payloads_before(more).size
    or image.payloads_before(fewer) == image.payloads_before(more)
  decreases more

  if fewer < more { payloads_grow(image, fewer, more - 1) }
}

proof fn prefix_payload(batch: [Commit], count: Int) {
  require 0 <= count <= batch.size
  claim payload_of(batch[..count]).is_prefix_of(payload_of(batch))
  claim if count < batch.size { payload_of(batch[..count]).size < payload_of(batch).size }
}

proof fn commit_reads_back(batch: [Commit], index: Int) {
  require 0 <= index <= batch.size
  claim if payload_of(batch[..index]).size < payload_of(batch).size {
    is_spelled_at(batch, index, payload_of(batch), payload_of(batch[..index]).size)
  }

  if index < batch.size { prefix_payload(batch, index + 1) }
}
