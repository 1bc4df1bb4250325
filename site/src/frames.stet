// Timing for the things that move.

// A hidden tab gets no frames. A long gap counts as this many milliseconds, so that nothing runs
// out while the player is away.
const longest_frame = 250.0

// Calls `advance` at each frame with the milliseconds so far. The last call gets `duration` itself.
pub fn each_frame(duration: F64, advance: fn(F64)) {
  var last_frame = await Window.next_frame(), elapsed = 0.0
  while elapsed < duration {
    now = await Window.next_frame()
    elapsed = min(elapsed + min(now - last_frame, longest_frame), duration)
    last_frame = now
    advance(elapsed)
  }
}

// Goes from 0 to 1 as `share` does, but starts and stops gently.
pub fn eased(share: F64) -> F64 { share * share * (3.0 - 2.0 * share) }

pub fn is_motion_reduced() -> Bool { Window.matches_media("(prefers-reduced-motion: reduce)") }
