// Checks that a large budget costs a native program no more than its size, after long play.

import io
import retrace { Recorder }
import settings

const mib = 1 << 20

// The most bytes that the program has had so far. A list that's filled with zeros only shows in
// `mapped`, since the system doesn't make its pages resident until they're written to.
data Peak { resident: Int, mapped: Int }

fn peak_after_playing(budget: Size) -> Peak {
  state = [u8(0); 100]
  var recorder = Recorder.new(budget, state)
  for _ in 0..10_000_000 { recorder.record([0, 0], [1, 2, 3], state) }
  if recorder.first_move() == 0 { panic("the play didn't fill the budget") }

  status = io.read_text("/proc/self/status")
  Peak {
    resident: bytes_in(status, "VmHWM:") else panic("the status has no resident peak"),
    mapped: bytes_in(status, "VmPeak:") else panic("the status has no mapped peak"),
  }
}

// Reads a line such as "VmHWM:  332 kB".
fn bytes_in(status: Str, label: Str) -> Int? {
  (_, rest) = status.cut_text(label)
  kib = try (try rest).words().first()
  (try kib.to_int()) * 1024
}

fn check_growth(kind: Str, bytes: Int) {
  Console.print("A budget of 64 MiB took {bytes / 1024} KiB more {kind} memory than one of 4 KiB.")
  if bytes > 68 * mib { panic("the recorder took more than its budget") }
  if bytes < 60 * mib {
    panic("this peak doesn't show the budget, so it could hide an excess")
  }
}

fn main() {
  if not io.exists("/proc/self/status") and settings.path("SKIP_FILE") is some(file) {
    return io.save(file, "it reads the peak memory from Linux's /proc")
  }

  // A peak never falls, so the small budget has to go first.
  small = peak_after_playing(4096)
  large = peak_after_playing(64 * mib)
  check_growth("resident", large.resident - small.resident)
  check_growth("mapped", large.mapped - small.mapped)
}
