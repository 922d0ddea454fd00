// Calls the old module in several Python processes at once, since one can only use one core.
import cores
import tasks
import ./extra_worker { ExtraWorker }
import ./job_board { Board, Ticket }
import ./quirks { Quirk, Quirks }
import ./similarity { Match }
import ./worker { Job, Reply, Words, Worker }

// The old module has been edited in a way that the program can't follow. Any job may fail with
// this.
pub data Refusal { reason: Text }

// Returns the words of each text.
pub fn normalize(take texts: List<Text>) -> List<Words> {
  count = texts.size
  :words(words) = ask(:normalize(texts)) else panic("Python answers with words")
  if words.size != count { panic("Python normalizes each text") }
  words
}

// Does the same in a module that has just been loaded, as the old search does.
pub fn normalize_afresh(take texts: List<Text>) -> List<Words> {
  :words(words) = ask(:normalize_afresh(texts)) else panic("Python answers with words")
  words
}

// Takes pieces with a space between them, and returns the positions of all but those that are
// ASCII and normalize to themselves, even after a number. It's much quicker than `normalize`.
pub fn find_changed(take pieces: Text) -> List<u32> {
  :changed(changed) = ask(:find_changed(pieces)) else panic("Python answers with positions")
  changed
}

// Returns the score of each pair of word sets in a message that batch.stet has written.
pub fn score(take batch: List<u8>) -> List<F64> {
  :scores(scores) = ask(:score(batch)) else panic("Python answers with scores")
  scores
}

// Scores every pair as the old search does, in one process and a module that has just been loaded.
// Returns the matches in catalog order.
pub fn search_afresh(take descriptions: List<Text>, threshold: F64) -> List<Match> {
  reply = ask(:search_afresh(descriptions, threshold))
  :matches(matches) = take reply else panic("Python answers with matches")
  matches
}

// Returns the source of one of the old module's functions, and of all that could affect it.
pub fn code_behind(take function: Text) -> Text {
  :code(code) = ask(:code_behind(function)) else panic("Python answers with code")
  code
}

fn ask(take job: Job) -> Reply {
  // A task is only canceled once another has failed, and it's that failure which is reported.
  :ok(reply) = Python.ask(job) else fail Refusal { reason: "a call to Python was canceled" }
  if reply is :refusal(reason) { fail Refusal { reason } }
  reply
}

// The functions above all go through this, so a provider can wrap it to change their jobs.
pub port Python {
  ask(take job: Job) within forever -> Reply
}

// Runs `body`, whose tasks can call Python. `eager` processes start at once, and others as they're
// needed, up to one for each core.
pub fn with_workers<R: Owned, E>(eager: Size, body: fn() -> R fails E) -> R {
  tasks.cancel_when(body, () => tasks.each_index(cores.count(), number => {
    if number < eager or job_board.wait_for_backlog(number) { serve(number) }
  }))
}

// How many calls to make at once, so that a process never waits for its next job to be written.
pub fn calls_at_once() -> Int { 2 * cores.count() }

pub data Workers {}

pub Workers is Python {
  fn ask(self, take job: Job) -> Python.ask {
    if job_board.wait_for_reply(job) is some(reply) { :ok(reply) } else { :canceled }
  }
}

default Python = Workers {}

// Feeds jobs to one process, until the task is canceled.
fn serve(number: Size) {
  var in_hand: Ticket? = none
  if number == 0 {
    _ = Worker.serve((reply, seen) => exchange(edit in_hand, reply, seen))
  } else {
    _ = ExtraWorker.serve((reply, seen) => exchange(edit in_hand, reply, seen))
  }

  if not tasks.is_canceled() { panic("a Python process only stops when it's told to") }
}

fn exchange(edit in_hand: Ticket?, take reply: Reply, seen: [Quirk]) -> Job? {
  Quirks.note(seen)
  if in_hand is some(ticket) { Board.answer(ticket, reply) }
  (ticket, job) = try job_board.wait_for_job()
  in_hand = ticket
  job
}
