// Watches the program that reads standard output, while nothing is being written to it.
import exec
import io
import net
import tasks

// Runs `work`. If the reader is needed and closes its pipe meanwhile, this cancels the work, and
// fails as a write would.
pub fn while_it_stays<R, E>(is_needed: Bool, work: fn() -> R fails E) -> R {
  if not is_needed { return work() }

  // If it can't be watched, a write will tell.
  :ok(output) = Exec.standard_stream(:output) else return work()
  tasks.cancel_when(work, () => wait_until_gone(output)) catch e {
    // Ctrl-C ends the reader too, and is then the better explanation.
    if is_gone(output) and not tasks.is_canceled() {
      fail io.Error { path: "standard output", reason: :closed }
    }

    fail e
  }
}

fn wait_until_gone(output: net.ConnId) {
  // This also returns if a socket's reader says that it has nothing to send, though it still reads.
  _ = Net.wait_for_close(output)
  if not is_gone(output) { _ = tasks.sleep(forever) }
}

fn is_gone(output: net.ConnId) -> Bool { Net.peek(output) is :broken }
