import system { FakeDisk }
import tasks
import ./graph

with Fs, Disk, FileInfo, FileControl = FakeDisk.new()

// Reads the list again and again for a minute, taking this long each time.
fn keep_reading(first_after: Duration, each_takes: Duration) {
  stop = Clock.monotonic() + 1m
  _ = tasks.sleep(first_after)
  while Clock.monotonic() < stop {
    read("answers", (edit _) => { _ = tasks.sleep(each_takes) })
  }
}

// Returns how long an edit waits for its turn among these readers.
fn wait_among(readers: [(Duration, Duration)]) -> Duration {
  create("answers", graph.new())
  waits = tasks.map_index(readers.size + 1, i => {
    if readers.get(i) is some((first_after, each_takes)) {
      keep_reading(first_after, each_takes)
      return 0s
    }

    _ = tasks.sleep(5s)
    asked = Clock.monotonic()
    update("answers", (edit _) => Clock.monotonic() - asked)
  })

  waits[readers.size]
}

test "readers that keep overlapping don't keep an edit out" {
  expect wait_among([(0s, 2s), (1s, 2s)]) < 3s
}
