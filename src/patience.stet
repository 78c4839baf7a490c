// Waits for locks, for no longer in all than a command is allowed.
import io

// Other commands have held this one up for too long.
pub type Busy =
  | gave_up
  | not_started  // a change hadn't begun its work, so it can be tried again

pub shared port Patience = Allowance { left, spend }

default Patience = Allowance { time: forever }

// How much longer a command may be held up.
pub data Allowance { time: Duration }

fn Allowance.left(self) -> Duration { @time }

fn Allowance.spend(edit self, waited: Duration) { @time = max(@time - waited, 0s) }

// Fails if the lock can't be had within `wait`, or within the patience that's left.
pub fn lock(file: io.File, shared: Bool = false, wait: Duration = forever) {
  // It never asks to wait for longer than it has left, and each wait is taken from that.
  claim before io.File.lock(_, limit, _) { last Patience.left returned left and limit <= left }
  claim after io.File.lock(_, _, _) returned _ { Patience.spend called }
  claim after io.File.lock(_, _, _) failed _ { Patience.spend called }

  started = Clock.monotonic()
  file.lock(min(wait, Patience.left()), shared) catch e {
    Patience.spend(Clock.monotonic() - started)
    if e.reason is :busy { fail Busy.gave_up }
    fail e
  }

  Patience.spend(Clock.monotonic() - started)
}

// Takes a shared lock that may only be free for a moment at a time. One long wait would miss those
// moments, since it tries less and less often after its first second.
pub fn share_promptly(file: io.File) {
  loop {
    lock(file, shared: true, wait: 1s) catch Busy(busy) {
      if Patience.left() == 0s { fail busy }
      continue
    }

    return
  }
}
