// Opens a store's log, to read it or to add to it. A command goes through three things, in order:
//
// 1. The waiting line decides whose turn it is. It's only for fairness, since two commands that
//    come at once may both get through it, and an older version of the program doesn't join it.
// 2. The lock on the folder keeps commands apart while a run is opening the store. That run may
//    create or replace the files, and a lock on a log that's been replaced keeps nobody out. A run
//    lets go of this lock once it has a Writer.
// 3. The log's own lock keeps commands apart from then on, for as long as the file is open.
//
// Readers share both locks, and a run has each to itself.
part of commit_log

// Waits in line, and then for the folder's lock. Each is held until it's dropped.
fn wait_for_folder(folder: Path, purpose: Purpose) -> (Place, io.Lock) {
  place = waiting_line.wait(folder, purpose)
  (place, io.lock("{folder}/", shared: purpose is :reading))
}

// A log is made before its mark, so a mark with no log is damage.
fn check_not_lost(folder: Path) {
  if marks.exists(folder) and not io.exists(log_path(folder)) { fail Damaged { offset: 0 } }
}

// Passes on each commit, without changing the store. It waits for the runs that came before it.
// Later runs wait for it, so `visit` mustn't wait for anything, such as a reader of its output.
pub fn read<E>(folder: Path, visit: nonblocking fn(Commit) fails E) {
  claim before replay(_, mark, _) { last marks.read returned found and found == mark } except [
    visit,
  ]

  claim before replay(_, _, _) {
    // So no run can add to the log, or cut it, while it's being read.
    io.File.lock returned _ and io.File.unlock never called
  } except [visit]

  path = log_path(folder)
  (_place, _folder_lock) = wait_for_folder(folder, :reading) catch e {
    fail io.error(path, e.reason)
  }

  check_not_lost(folder)
  file = io.open(path)
  file.lock(shared: true)

  // A run that was killed may have left a batch or a copy's name unsynced, and a power cut mustn't
  // take back what has been shown. A sealed log needs no sync, so a disk that has none will do.
  if not framing.is_sealed(file) {
    file.sync()
    io.sync_parent(path)
  }

  _ = replay(file, marks.read(folder), visit)
}

// Opens the log, or creates it, and passes on each commit that it has.
pub fn open(folder: Path, visit: fn(Commit)) -> Writer {
  // All that it found is durable before anything is added.
  claim if succeeds { io.Appender.sync returned _ and result.is_sound() }
  claim if succeeds { result.commits().is_empty() }

  // It doesn't rest on a sync of bytes that an earlier sync may have lost.
  claim before replay(_, _, _) { io.copy_file returned _ or framing.is_sealed returned true }

  // It cuts off only what `replay` has found to be a torn end, or a seal that it then puts back.
  claim before io.Appender.cut_to(_, size) {
    last replay returned end
      and (size == end.offset
        or (size == end.offset - framing.header_size and framing.is_sealed returned true))
  }

  claim if succeeds { last replay returned end and result.file.size == end.offset }

  // It holds the log to the store's mark, and leaves a mark that covers all that it found.
  claim before replay(_, mark, _) { last marks.read returned found and found == mark }
  claim if succeeds {
    last replay returned end and result.mark_file.mark == end.mark
  }

  io.make_folders(folder)
  (place, _folder_lock) = wait_for_folder(folder, :running)
  var file = lock_or_create(folder)
  mark = marks.read(folder)
  was_sealed = framing.is_sealed(file.file)
  if not was_sealed { replace_with_copy(edit file, folder, mark) }

  end = replay(file.file, mark, visit)
  var log = Writer.resume(file, end, folder, place)

  // A torn write may have ended in bytes that spell a seal, and then there's none to rewrite.
  if was_sealed and log.discarded_bytes == 0 { log.rewrite_seal() }
  log
}

// Opens the log and takes its lock. A new store's log has only the signature.
fn lock_or_create(folder: Path) -> io.Appender {
  check_not_lost(folder)
  path = log_path(folder)
  if not io.exists(path) {
    io.save_new(path, signature) catch io.Error { reason: :exists, .. } {}
  }

  io.open_appender(path)
}

// A run that didn't finish may have left a batch whose sync has failed. That reads back, but no
// later sync saves it. Nor can it be cut off and added again, since it may have been reported. So
// the whole log is written to a new file.
fn replace_with_copy(edit file: io.Appender, folder: Path, mark: Mark?) {
  check_frames(file.file, mark)  // A damaged log is left alone.
  path = log_path(folder)
  io.copy_file(path, path)
  file = io.open_appender(path)
}

// Goes on from the last whole batch. It cuts off any torn end, and has the mark cover the rest.
fn Writer.resume(take file: io.Appender, end: End, folder: Path, take place: Place) -> Writer {
  discarded_bytes = file.size - end.offset
  file.cut_to(end.offset)
  file.sync()
  mark_file = marks.create(folder, end.mark)
  Writer { file, mark_file, place, first_mark: proof_only(end.mark), discarded_bytes }
}

// All that's before a seal was synced, but the seal's own sync may have failed.
fn Writer.rewrite_seal(edit self) {
  start = @file.size - framing.header_size
  @file.cut_to(start)
  @file.add(framing.encode(start, []))
  @file.sync()

  // `saved` has to account for each frame that this writer has added, and a seal is an empty batch.
  @saved = proof_only([[]])
}
