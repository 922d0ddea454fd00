// Calls the old module in several Python processes at once, since one can only use one core.
import cores
import tasks
import ./extra_worker { ExtraWorker }
import ./similarity { Match }
import ./worker { Job, Quirk, Reply, Words, Worker }

// The old module has been edited in a way that the program can't follow.
pub data Refusal { reason: Text }

// If a call isn't answered, fail with `refusal()`.
pub port Python {
  // Returns the words of each text.
  normalize(take texts: List<Text>) within forever -> List<Words>

  // Does the same in a module that has just been loaded, as the old search does.
  normalize_afresh(take texts: List<Text>) within forever -> List<Words>

  // Takes pieces with a space between them, and returns the positions of all but those that are
  // ASCII and normalize to themselves, even after a number. It's much quicker than `normalize`.
  find_changed(take pieces: Text) within forever -> List<u32>

  // Returns the score of each pair of word sets in a message that batch.stet has written.
  score(take batch: List<u8>) within forever -> List<F64>

  // Scores every pair as the old search does, in one process and a module that has just been
  // loaded. Returns the matches in catalog order.
  search_afresh(take descriptions: List<Text>, threshold: F64) within forever -> List<Match>

  // Returns the source of one of the old module's functions, and of all that could affect it.
  code_behind(take function: Text) within forever -> Text
}

// Returns the first reason that Python gave for not doing a job. It does for every call that's left
// unanswered, since one that fails cancels the others.
pub fn refusal() -> Refusal {
  Board.first_refusal() else panic("Python answers, or says why not")
}

// Call this before an edited scorer is used. Watching the usual one would only take time.
pub fn watch_scorer() { Board.watch_scorer() }

// Returns those that any process has seen in the jobs that are done.
pub fn quirks() -> Set<Quirk> { Board.quirks_seen() }

// Runs `body`, whose tasks can call Python. `eager` processes start at once, and others as they're
// needed, up to one for each core.
pub fn with_workers<R: Owned, E>(eager: Size, body: fn() -> R fails E) -> R {
  tasks.cancel_when(body, () => tasks.each_index(cores.count(), number => {
    if number < eager or posted.wait_until(() => Board.unanswered() > number) { serve(number) }
  }))
}

// How many calls to make at once, so that a process never waits for its next job to be written.
pub fn calls_at_once() -> Int { 2 * cores.count() }

pub type Workers {}

pub Workers is Python {
  fn normalize(self, take texts: List<Text>) -> Python.normalize {
    if ask(:normalize(texts)) is :words(words) { :ok(words) } else { :malformed }
  }

  fn normalize_afresh(self, take texts: List<Text>) -> Python.normalize_afresh {
    if ask(:normalize_afresh(texts)) is :words(words) { :ok(words) } else { :malformed }
  }

  fn find_changed(self, take pieces: Text) -> Python.find_changed {
    if ask(:find_changed(pieces)) is :changed(changed) { :ok(changed) } else { :malformed }
  }

  fn score(self, take batch: List<u8>) -> Python.score {
    job: Job = if Board.is_scorer_watched() { :score_watched(batch) } else { :score(batch) }
    if ask(job) is :scores(scores) { :ok(scores) } else { :malformed }
  }

  fn search_afresh(self, take descriptions: List<Text>, threshold: F64) -> Python.search_afresh {
    reply = ask(:search_afresh(descriptions, threshold))
    if reply is :matches(matches) { :ok(matches) } else { :malformed }
  }

  fn code_behind(self, take function: Text) -> Python.code_behind {
    if ask(:code_behind(function)) is :code(code) { :ok(code) } else { :malformed }
  }
}

default Board = JobBoard {}
default Python = Workers {}

const posted = tasks.Notify.new()
const answered = tasks.Notify.new()

type Ticket = Int

shared port Board = JobBoard {
  post,
  next,
  answer,
  collect,
  unanswered,
  first_refusal,
  quirks_seen,
  watch_scorer,
  is_scorer_watched,
}

type JobBoard {
  waiting: Deque<(Ticket, Job)> = Deque(),
  replies: Map<Ticket, Reply> = Map(),
  posted_count: Int = 0,
  answered_count: Int = 0,
  refusal: Refusal? = none,
  quirks: Set<Quirk> = Set(),
  watches_scorer: Bool = false,
}

fn JobBoard.post(edit self, take job: Job) -> Ticket {
  @posted_count += 1
  @waiting.push_back((@posted_count, job))
  posted.wake_all()
  @posted_count
}

fn JobBoard.next(edit self) -> (Ticket, Job)? { @waiting.pop_front() }

fn JobBoard.answer(edit self, ticket: Ticket, take reply: Reply, seen: [Quirk]) {
  @quirks.extend(seen)
  @answered_count += 1
  if reply is :refusal(reason) and @refusal is none { @refusal = Refusal { reason } }
  @replies[ticket] = reply
  answered.wake_all()
}

fn JobBoard.collect(edit self, ticket: Ticket) -> Reply? { @replies.swap_remove(ticket) }

fn JobBoard.unanswered(self) -> Int { @posted_count - @answered_count }

fn JobBoard.first_refusal(self) -> Refusal? { @refusal }

fn JobBoard.quirks_seen(self) -> Set<Quirk> { @quirks }

fn JobBoard.watch_scorer(edit self) { @watches_scorer = true }

fn JobBoard.is_scorer_watched(self) -> Bool { @watches_scorer }

// Returns none if the task is canceled.
fn ask(take job: Job) -> Reply? {
  ticket = Board.post(job)
  if answered.wait_for_item(() => Board.collect(ticket)) is :ok(reply) { reply } else { none }
}

// Feeds jobs to one process, until the task is canceled.
fn serve(number: Size) {
  var in_hand: Ticket? = none
  if number == 0 {
    _ = Worker.serve((reply, seen) => exchange(edit in_hand, reply, seen))
  } else {
    _ = ExtraWorker.serve((reply, seen) => exchange(edit in_hand, reply, seen))
  }

  if not tasks.is_canceled() { panic("a Python process only stops when it's told to") }
}

fn exchange(edit in_hand: Ticket?, take reply: Reply, seen: [Quirk]) -> Job? {
  if in_hand is some(ticket) { Board.answer(ticket, reply, seen) }
  :ok((ticket, job)) = posted.wait_for_item(() => Board.next()) else return none
  in_hand = ticket
  job
}
