// Tells the caseworker that slow work hasn't hung.
//
// A forecast never waits, so a task couldn't keep time beside it. The watcher gets a thread of its
// own, and the work stays on this one, since a forecast takes over 50% longer in `cores.compute`.
import cores
import tasks

const patience = 5s

locked port Watchers = cores.Crew<Duration>
locked port Work = Progress { finish, is_finished }

type Progress { is_done: Bool = false }

const finished = tasks.Notify.new()

fn Progress.finish(edit self) {
  @is_done = true
  finished.wake_all()
}

fn Progress.is_finished(self) -> Bool { @is_done }

// Gives the answer of `work` to `then`, whose own time doesn't count. The answer isn't returned,
// since a proof can't follow a value out of `with_threads`.
pub inline fn if_slow<T: Owned, E: Copy>(
  is_wanted: Bool,
  work: concurrent fn() -> T,
  then: concurrent fn(take T) fails E,
) {
  with Work = Progress {}, Watchers = cores.Crew<Duration>.new(max_threads: 1) {
    cores.with_threads(Watchers, () => {
      // If the system has no thread to spare, a report without the notice is better than none.
      if is_wanted { _ = Watchers.start(patience) }
      answer = work()
      Work.finish()
      then(answer)
    }, watch)
  }
}

fn watch(wait: Duration) {
  if not finished.wait_until(wait, () => Work.is_finished()) {
    Log.line("waitodds: still working, and this may take minutes")
  }
}
