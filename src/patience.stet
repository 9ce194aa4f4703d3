// What a request needs in order to go through while the store is busy with large releases.
import error
import server/http

// For a write that has to go through, whatever has been released. It may have to wait behind large
// releases, or read a great many. On a route with a `time_limit`, a change has no limit on its CPU.
pub const patient = http.Options { time_limit: 1h }

const max_tries = 3

// For a read or a write that computes for over a second between reads of the disk. While the store
// digests large releases, it may end one of those with 503, and another try gets the newer files.
pub fn with_retries<T>(attempt: fn() -> T fails error.Error) -> T {
  for _ in 1..max_tries {
    return attempt() catch e {
      if e.status == 503 and e.had_no_effect() { continue }
      fail e
    }
  }

  attempt()
}
