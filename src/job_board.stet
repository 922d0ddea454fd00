// The queue between the tasks that have jobs for Python and the processes that do them.
import tasks
import ./worker { Job, Reply }

const posted = tasks.Notify.new()
const answered = tasks.Notify.new()

pub type Ticket = Int

// Posts a job and returns its reply. These three give up if the task is canceled.
pub fn wait_for_reply(take job: Job) -> Reply? {
  ticket = Board.post(job)
  if answered.wait_for_item(() => Board.collect(ticket)) is :ok(reply) { reply } else { none }
}

pub fn wait_for_job() -> (Ticket, Job)? {
  if posted.wait_for_item(() => Board.next()) is :ok(next) { next } else { none }
}

// Waits until more than `count` jobs are unanswered.
pub fn wait_for_backlog(count: Size) -> Bool { posted.wait_until(() => Board.unanswered() > count) }

pub shared port Board = JobBoard { post, next, answer, collect, unanswered }

default Board = JobBoard.new()

// The jobs that wait for a process, and the replies that wait for their callers.
pub type JobBoard {
  waiting: Deque<(Ticket, Job)> = Deque(),
  replies: Map<Ticket, Reply> = Map(),
  posted_count: Int = 0,
  answered_count: Int = 0,
}

pub fn JobBoard.new() -> JobBoard { JobBoard {} }

fn JobBoard.post(edit self, take job: Job) -> Ticket {
  @posted_count += 1
  @waiting.push_back((@posted_count, job))
  posted.wake_all()
  @posted_count
}

fn JobBoard.next(edit self) -> (Ticket, Job)? { @waiting.pop_front() }

fn JobBoard.answer(edit self, ticket: Ticket, take reply: Reply) {
  @answered_count += 1
  @replies[ticket] = reply
  answered.wake_all()
}

fn JobBoard.collect(edit self, ticket: Ticket) -> Reply? { @replies.swap_remove(ticket) }

fn JobBoard.unanswered(self) -> Int { @posted_count - @answered_count }
