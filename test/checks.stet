// How large.stet and large_weights.stet check their answers and their time.

// `at` is the rank, the key or the step that the call was made for.
pub data Mismatch { call: Text, at: Int }
pub data TooSlow { time: Duration }

pub fn check(is_right: Bool, call: Str, at: Int) {
  if not is_right { fail Mismatch { call, at } }
}

// A million logarithmic calls take a second or so, and a million linear ones would take minutes.
pub fn check_time_since(start: MonotonicTime) {
  time = Clock.monotonic() - start
  if time >= 10s { fail TooSlow { time } }
}
