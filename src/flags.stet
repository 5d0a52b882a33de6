// Numbered flags that running commands put up for each other to see.
//
// A flag is a shared lock on one byte of an empty file. No lock there is ever exclusive, so raising
// a flag never waits. A command's flags come down when it drops them, or ends in any way.

import io
import system { Disk }
import tasks

const past_all: Size = 1 << 56

pub type Flags { file: io.File }

pub fn Flags.of(take file: io.File) -> Flags { Flags { file } }

pub fn Flags.raise(self, flag: Size) { @set(flag, :shared) }

fn Flags.set(self, flag: Size, mode: system.Lock) {
  if Disk.lock(@file.handle, flag, 1, mode) is :failed(reason) { fail @file.error(reason) }
}

// Whether anyone else has a flag up, from `first` up to `end`.
pub fn Flags.has_any(self, first: Size, end: Size) -> Bool {
  require first < end

  match Disk.is_locked(@file.handle, first, end - first) {
    :locked => true
    :unlocked => false
    :failed(reason) => fail @file.error(reason)
  }
}

// Joins the end of a queue, whose places are the flags from `first` on, and waits for those ahead
// to leave. An ordinary lock could pass over one waiter for ever.
pub fn Flags.queue(self, first: Size) {
  // The flag goes up before the test, so of two that join at once, the one with the higher place
  // always sees the other, and they can't both keep the same place.
  var place = first
  @raise(place)
  while @has_any(place, past_all) {
    @set(place, :unlock)
    place += 1
    @raise(place)
  }

  var pause = 1ms
  while place > first and @has_any(first, place) {
    if tasks.sleep(pause) is not :woke { fail @file.error(:canceled) }
    pause = min(pause * 2, 50ms)
  }
}
