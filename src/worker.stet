// A Python process that does jobs with the old module, legacy/dedupe.py. worker.py answers the
// port.
import glue

pub type Job =
  | score(List<u8>)  // Pairs of word sets, as scoring.stet writes them.

pub type Reply = ready | scores(List<F64>)

pub port Worker {
  // Starts a process, which trades each reply for its next job until there's none.
  serve(exchange: fn(Reply) -> Job? fails glue.Stopped) readonly within forever
}
