// Lets the tests of other modules forge some of Python's replies.

// Gives this reply to every job that asks for its kind, and leaves the rest to the real Python.
pub data Forging { reply: Reply }

pub Forging is Python {
  fn ask(self, take job: Job) -> Python.ask {
    is_forged = (job, @reply) is (:score(_), :scores(_)) | (:find_changed(_), :changed(_))
    if is_forged { :ok(@reply) } else { Python.ask(job) }
  }
}
