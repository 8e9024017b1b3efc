// How the scripts make a draw, and say that it went wrong.

import subsample { Options, Sample, Trait }

// A script fails with this, which names the table whose draw was wrong.
pub data Wrong { shape: Text }

// Draws, prints how it went, and returns the sample with the time that it took.
pub fn timed_draw<Record>(
  shape: Str,
  reference: [Record],
  pool: [Record],
  traits: [Trait<Record>],
  options: Options = Options {},
) -> (Sample, Duration) {
  start = Clock.monotonic()
  sample = subsample.draw(reference, pool, traits, 1, options)
  time = Clock.monotonic() - start
  Console.print("{shape}: drew {sample.drawn.size} from {sample.cells.size} cells in {time}")
  (sample, time)
}
