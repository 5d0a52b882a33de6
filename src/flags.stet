// Numbered flags that running commands put up for each other to see.
//
// A flag is a shared lock on one byte of an empty file. No lock there is ever exclusive, so raising
// a flag never waits. A command's flags come down when it drops them, or ends in any way.

import io
import system { Disk }

pub type Flags { file: io.File }

pub fn Flags.of(take file: io.File) -> Flags { Flags { file } }

pub fn Flags.raise(self, flag: Size) {
  if Disk.lock(@file.handle, flag, 1, :shared) is :failed(reason) { fail @file.error(reason) }
}

// Whether anyone else has a flag up, from `first` up to `end`.
pub fn Flags.has_any(self, first: Size, end: Size) -> Bool {
  require first < end

  match Disk.is_locked(@file.handle, first, end - first) {
    :locked => true
    :unlocked => false
    :failed(reason) => fail @file.error(reason)
  }
}
