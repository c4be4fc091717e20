// What the benchmarks share.

// Prints the average time of `count` runs. Their total is printed too, so that the compiler can't
// drop the work.
pub fn time<E>(name: Str, count: Int, run: fn(Int) -> Int fails E) fails E {
  start = Clock.monotonic()
  var total = 0
  for n in 0..count { total += run(n) }
  nanoseconds = F64((Clock.monotonic() - start).micros()) * 1000.0 / F64(count)
  Console.print("{name.pad_end(48)}{nanoseconds.to_fixed(1).pad_start(12)} ns  (total {total})")
}
