// Reads a log's commits back from its file.
part of commit_log

// A log file's bytes, which begin with some batches as a Writer saved them. Anything may follow.
// The store's mark was last moved on after the first `marked` batches.
spec data Image { contents: List<u8>, batches: List<List<Commit>>, marked: Int }

// Where the first `count` batches end.
spec fn Image.end_of(self, count: Int) -> Int {
  signature.size + frames_of(signature.size, @batches.first_items(count)).size
}

spec fn Image.is_in(self, file: io.File) -> Bool { io.holds(file.name, @contents) and @is_valid() }

spec fn Image.is_valid(self) -> Bool {
  @contents.size <= Size.max_items()
    and appears_at(@contents, frames_of(signature.size, @batches), signature.size)
}

// It has the signature, and no gap in the commits' numbers. After the batches it has nothing, or
// the start of a frame that a kill cut short.
spec fn Image.is_intact(self) -> Bool {
  appears_at(@contents, signature.bytes, 0)
    and framing.is_cut_short(@contents, @end_of(@batches.size))
    and every i, commit in commits_in(@batches) { commit.number == i + 1 }
}

// What comes after the batches isn't a whole frame.
spec fn Image.has_no_more(self) -> Bool {
  framing.payload_at(@contents, @end_of(@batches.size)) is none
}

// The payloads of the first `count` batches.
spec fn Image.payloads_before(self, count: Int) -> [u8] { payloads_of(@batches.first_items(count)) }

spec fn Image.has_mark_at(self, count: Int, mark: Mark) -> Bool {
  0 <= count <= @batches.size and mark.follows(Mark {}, @payloads_before(count))
}

// The store has this log's own mark, or none.
spec fn Image.goes_with(self, mark: Mark?) -> Bool {
  if mark is some(saved) { @has_mark_at(@marked, saved) } else { true }
}

// Where a log's last whole batch ends, and the mark that covers all of its batches.
data End { offset: Size, mark: Mark }

fn frames_in(file: io.File, mark: Mark?) -> framing.Reader {
  if file.read_exact(0, signature.size) != signature.bytes { fail Damaged { offset: 0 } }
  framing.Reader.new(file, signature.size, mark)
}

// Fails if a frame is damaged. It's much quicker than `replay`.
fn check_frames(file: io.File, mark: Mark?) {
  claim never uses files except [files.read]
  claim every image: Image {
    if image.is_in(file) and image.is_intact() and image.goes_with(mark) { never fails Damaged(_) }
  }

  var frames = frames_in(file, mark)
  spec var done = 0
  loop {
    invariant every image: Image {
      if image.is_in(file) and image.is_intact() {
        frames.file_size == image.contents.size
          and frames.offset == image.end_of(done)
          and image.has_mark_at(done, frames.reached)
      }
    }

    prove every image: Image {
      if image.is_valid() and image.has_mark_at(done, frames.reached) {
        image.leads_to_mark(done, frames.reached, mark)
      }
    } by {
      mark_is_ahead(image, done, frames.reached, mark)
    }

    prove every image: Image {
      if image.is_valid() and done < image.batches.size {
        image.is_next(done, image.end_of(done), image.commits_before(done))
      }
    } by {
      batch_reads_back(image, done)
      batch_is_next(image, done)
    }

    if frames.next(file) is none { return }
    spec done += 1
  }
}

// Passes on each commit.
fn replay<E>(file: io.File, mark: Mark?, visit: fn(Commit) fails E) -> End {
  claim never uses files except [files.read, visit]

  // Whatever follows the batches that were saved whole, it passes on their commits first and in
  // order. It leaves none out, and takes none of them for a torn end.
  claim before pass_on(commit, _) {
    every image: Image {
      if image.is_in(file) and commits_in(image.batches).get(pass_on.calls.size) is some(next) {
        identical(commit, next)
      }
    }
  } except [visit]

  claim every image: Image {
    if succeeds and image.is_in(file) {
      pass_on.calls.size >= commits_in(image.batches).size
        and result.offset >= image.end_of(image.batches.size)
    }
  } except [visit]

  // An intact log is never called damaged, and gives nothing more.
  claim every image: Image {
    if image.is_in(file) and image.is_intact() {
      (not image.goes_with(mark) or not fails Damaged(_))
        and pass_on.calls.size <= commits_in(image.batches).size
    }
  } except [visit]

  // It fails if the whole batches have less than the mark covers, and otherwise gives their mark.
  claim every image: Image {
    if succeeds and image.is_in(file) and image.has_no_more() {
      payloads_of(image.batches).size >= (mark?.size else 0)
        and image.has_mark_at(image.batches.size, result.mark)
    }
  } except [visit]

  // What it takes for a torn end is never a frame that the file goes on past.
  claim every contents: List<u8> {
    if succeeds and io.holds(file.name, contents) {
      not framing.is_followed(contents, result.offset)
    }
  } except [visit]

  proof maps_go_by_entries()
  var frames = frames_in(file, mark), last_commit = 0
  spec var done = 0
  loop {
    invariant done >= 0 and last_commit == pass_on.calls.size and frames.mark == mark
    invariant every contents: List<u8> {
      if io.holds(file.name, contents) { frames.file_size == contents.size }
    }

    invariant every image: Image {
      if image.is_in(file) {
        frames.file_size == image.contents.size
          and image.has_reached(done, frames.offset, last_commit)
          and if done <= image.batches.size {
            image.has_mark_at(done, frames.reached)
          } else {
            not image.has_no_more()
          }
      }
    }

    prove every image: Image {
      if image.is_valid() and image.has_mark_at(done, frames.reached) {
        image.leads_to_mark(done, frames.reached, mark)
      }
    } by {
      mark_is_ahead(image, done, frames.reached, mark)
    }

    offset = frames.offset
    prove every image: Image {
      if image.is_in(file) and done < image.batches.size {
        image.is_next(done, offset, last_commit)
      }
    } by {
      batch_reads_back(image, done)
      batch_is_next(image, done)
    }

    payload = frames.next(file) else return End { offset, mark: frames.reached }
    spec first = last_commit
    var at = 0
    while at < payload.size {
      invariant last_commit >= first and last_commit == pass_on.calls.size
      invariant every image: Image {
        if image.is_in(file) and done < image.batches.size {
          starts_at(image.batches[done], last_commit - first, at)
        }
      }

      prove every image: Image {
        if image.is_in(file) and done < image.batches.size {
          is_spelled_at(image.batches[done], last_commit - first, payload, at)
        }
      } by {
        commit_reads_back(image.batches[done], last_commit - first)
      }

      commit = bytes.try_decode_at<Commit>(payload, edit at) else fail Damaged { offset }
      if commit.number != last_commit + 1 { fail Damaged { offset } }
      last_commit = commit.number
      pass_on(commit, visit)
    }

    prove every image: Image {
      if image.is_in(file) and done < image.batches.size {
        last_commit == first + image.batches[done].size
      }
    } by {
      prefix_payload(image.batches[done], last_commit - first)
    }

    spec done += 1
  }
}

// Claims can count this function's calls, as they can't a closure's.
fn pass_on<E>(commit: Commit, visit: fn(Commit) fails E) { visit(commit) }
