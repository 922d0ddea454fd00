// A Python process that does jobs with the old module, legacy/dedupe.py. worker.py answers the
// port.
import glue

// The words of one text, in no order.
pub type Words = List<Text>

// The port in python.stet says what these mean.
pub type Job = normalize(List<Text>) | find_changed(Text) | score(List<u8>) | code_behind(Text)

pub type Reply =
  | ready
  | words(List<Words>)
  | changed(List<u32>)
  | scores(List<F64>)
  | code(Text)
  | refusal(Text)

pub port Worker {
  // Trades each reply for the next job, until there's none.
  serve(exchange: fn(Reply) -> Job? fails glue.Stopped) readonly within forever
}
