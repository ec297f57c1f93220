// Drops each kept program's results a week after it has ended.
import tasks
import ./logs
import ./store { Store }

const time_kept = 7 * 24h

// Runs until it's canceled.
pub fn run() {
  // No results are dropped before their week is up. It's written out, so that it can't be shortened
  // unnoticed.
  claim before Store.forget(student, id) {
    last Store.oldest_ended returned some((owner, ended))
      and owner == student
      and ended.program == id
      and last Clock.monotonic returned now
      and now - ended.at >= 168h
  }

  while tasks.sleep(drop_oldest_if_due()) is :woke {}
}

// Returns how long it's safe to wait before the next call.
fn drop_oldest_if_due() -> Duration {
  // A program that ends from now on has all of its week to go.
  (owner, ended) = Store.oldest_ended() else return time_kept
  age = Clock.monotonic() - ended.at
  if age < time_kept { return time_kept - age }

  Store.forget(owner, ended.program) catch _ { panic("it's kept, and has ended") }
  logs.dropped(owner, ended.program, :expired)
  0s
}
