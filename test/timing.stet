// To see that work is linear on a machine of any speed, this first times many small graphs of one
// shape, which add up to a million nodes or edges. One graph of that size may take a fixed multiple
// of that.
import tasks
import unix
import ./shapes { Listing, Sample, Shape }

const small_size = 60 * 60
const large_size = 1020 * 1020

// The large graph takes up to 5 times as long, since it doesn't fit in the processor's caches. Even
// a quadratic step as cheap as clearing a list of Bools for each triangle makes that 90.
const allowed_slowdown = 25

pub fn check_growth(shape: Shape, listing: Listing, check: fn(Sample)) {
  small = Sample { shape, listing, size: small_size }
  large = Sample { shape, listing, size: large_size }
  in_pieces = cpu_time(() => {
    for _ in 0..large_size / small_size { check(small) }
  })

  // The limit stops a quadratic run, which could otherwise go on for hours.
  limit = in_pieces * allowed_slowdown
  whole = cpu_time(() => {
    tasks.isolated(
      limits: tasks.Limits { cpu: :total(limit) },
      () => check(large),
    ) catch tasks.StopReport(report) {
      Console.print("{shape}, {listing}: stopped, with a limit of {limit}: {report}")
      panic("a large graph was too slow, or its check panicked")
    }
  })

  Console.print("{shape}, {listing}: {whole.ms()} ms, or {in_pieces.ms()} ms in small pieces")
}

// Unlike the time on a clock, this leaves out the other programs on a busy machine.
pub fn cpu_time(work: fn()) -> Duration {
  start = unix.Process.read_clock(:thread)
  work()
  Duration.from_ms((unix.Process.read_clock(:thread) - start) / 1_000_000)
}
