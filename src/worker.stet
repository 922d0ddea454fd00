// A Python process that does jobs with the old module, legacy/dedupe.py. worker.py answers the
// port.
import glue
import ./quirks { Quirk }
import ./similarity { Match }

// The words of one text, in no order.
pub type Words = List<Text>

// The functions in python.stet say what these mean.
pub type Job =
  | normalize(List<Text>)
  | normalize_afresh(List<Text>)
  | find_changed(Text)
  | score(List<u8>)
  | score_watched(List<u8>)  // The same, but it looks for errors and quirks.
  | search_afresh(List<Text>, F64)
  | code_behind(Text)

pub type Reply =
  | ready
  | words(List<Words>)
  | changed(List<u32>)
  | scores(List<F64>)
  | matches(List<Match>)
  | code(Text)
  | refusal(Text)

pub port Worker {
  // Trades each reply, and the quirks seen so far, for the next job, until there's none.
  serve(exchange: fn(Reply, List<Quirk>) -> Job? fails glue.Stopped) readonly within forever
}
