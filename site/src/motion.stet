import ./vector { ramp }

// Calls `show` on each frame for this long, with a number that eases from 0 to 1. For someone who
// has asked for less motion, it goes straight to the end.
pub fn glide(time: Duration, show: fn(F64)) {
  if not Window.matches_media("(prefers-reduced-motion: reduce)") {
    start = await Window.next_frame()
    loop {
      elapsed = await Window.next_frame() - start
      if elapsed >= F64(time.ms()) { break }
      await show(ramp(0.0, F64(time.ms()), elapsed))
    }
  }

  await show(1.0)
}
