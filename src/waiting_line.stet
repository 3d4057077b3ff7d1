// Lets commands at a store in the order that they come. The store's own locks keep commands apart,
// but go to whichever asks at the right moment, so some that keep coming could shut another out.
//
// A command takes a number, and holds a shared lock on that byte of the store's folder until it's
// done. That changes nothing on the disk, and a command that's killed leaves nothing behind.
import io
import system { Disk }

const lane_size = 1 << 60
const notice_after = 10s

// A run holds its number in both lanes, so that a reader can tell it from other readers.
table Lane | start: Int {
  runs     | 0
  everyone | lane_size
}

pub table Purpose | waits_for: Lane {
  reading         | :runs
  running         | :everyone
}

// A command's place in line. Those behind it wait until it's dropped.
pub program_only type Place { folder: io.Folder, purpose: Purpose, number: Int }

// Joins the line, and returns once no command that this one has to wait for is ahead of it.
pub fn wait(path: Path, purpose: Purpose) -> Place {
  folder = io.Folder.open_to_read(path)
  place = Place { number: next_number(folder), folder, purpose }
  place.lock(:shared)

  started = Clock.monotonic()
  var pace = Pace {}, has_told = false
  while place.is_behind(1) {
    if not has_told and Clock.monotonic() - started >= notice_after {
      place.tell_of_wait()
      has_told = true
    }

    pace.sleep(place)
  }

  place
}

// Returns a number above all that are held. Two commands that come at once may get the same one,
// and then the store's locks choose between them.
//
// The system only says whether some number in a range is held, so this has to search. Numbers keep
// rising for as long as the line isn't empty, so it doubles its stride to get there in few tries,
// and goes back to 1 once it has overshot.
fn next_number(folder: io.Folder) -> Int {
  var number = 0, stride = 1
  loop {
    if is_held(folder, :everyone, number + stride - 1, lane_size) {
      (number, stride) = (number + stride, 2 * stride)
    } else if stride > 1 {
      stride = 1
    } else {
      return number
    }
  }
}

// True if it has to wait for a command that's at least this far ahead.
fn Place.is_behind(self, distance: Int) -> Bool {
  is_held(@folder, @purpose.waits_for, 0, @number - distance + 1)
}

// Standard error may go unread, so it steps out of line to write there.
fn Place.tell_of_wait(self) {
  @lock(:unlock)
  Log.line("occ: waiting for other commands to finish with the store")
  @lock(:shared)
}

fn Place.lock(self, mode: system.Lock) {
  for lane in Lane.all {
    if lane is :runs and @purpose is :reading { continue }
    if Disk.lock(@folder.handle, lane.start + @number, 1, mode) is :failed(reason) {
      fail @folder.error("", reason)
    }
  }
}

// True if another command holds a number in `first..end`.
fn is_held(folder: io.Folder, lane: Lane, first: Int, end: Int) -> Bool {
  if first >= end { return false }
  match Disk.is_locked(folder.handle, lane.start + first, end - first) {
    :locked => true
    :unlocked => false
    :failed(reason) => fail folder.error("", reason)
  }
}

const shortest_pause = 1ms
const longest_pause = 32ms
const pause_growth = 64  // Each pause is longer than the last by one part in this many.
const near_front = 16    // In places.

// How often a waiting command looks at the line, since nothing wakes it when its turn comes.
type Pace { pause: Duration = shortest_pause }

// Far back in the line it seldom looks. Near the front it starts by looking often, so that a long
// line moves up quickly, and slowly eases off, so that a long wait costs little.
fn Pace.sleep(edit self, place: Place) {
  if place.is_behind(near_front) {
    _ = Timer.sleep(longest_pause)
  } else {
    _ = Timer.sleep(@pause)
    @pause = min(@pause + @pause / pause_growth, longest_pause)
  }
}
