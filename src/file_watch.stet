// Reads a file again at each change or SIGHUP, and holds up no other task however slow it is.
//
// An ordinary call on a file blocks the whole server. So once it listens, use no file but by this.
import cores
import error
import io
import queue { Queue, Request, Response }
import settings
import tasks

// The task that reads may only share what's locked, so it can't touch the clock or the list in
// force. It passes each value through this to a task that can.
port Inbox<T: Copy + Owned> {
  handle(take request: Request<T>) -> Response<T>
}

locked type Unread<T: Copy + Owned> { values: Queue<T> }

Unread<T> is Inbox<T> {
  fn handle(edit self, take request: Request<T>) -> Response<T> { @values.handle(request) }
}

// Hands each value that's read to `apply`, until it's canceled. If `read` starts a task, that task
// needs a `cores.without_blocking` of its own.
pub fn watch<T: Copy + Owned>(
  file: Path,
  read: concurrent fn() -> T fails io.Error | error.Error,
  apply: concurrent fn(take T),
) {
  with Inbox<T> = Unread<T> { values: Queue<T>.new(1) } {
    tasks.cancel_when(
      () => {
        cores.without_blocking(
          () => settings.on_reload(
            [file],
            1s,
            _ => read(),
            value => { _ = queue.put<T>(request => Inbox<T>.handle(request), value) },
          )
        ) catch cores.Interrupted(_) {}
      },
      () => {
        while take queue.pop<T>(request => Inbox<T>.handle(request)) is :ok(value) { apply(value) }
      },
    )
  }
}
