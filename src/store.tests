import file_details
import system { FakeDisk }
import tasks
import ./fixtures { first_format }
import ./graph

with Fs, Disk, FileInfo, FileControl = FakeDisk.new()

fn make_read_only() {
  file_details.chmod("answers/graph", 0o444)
  file_details.chmod("answers", 0o555)
}

test "a read-only list can be read, and not edited" {
  create("answers", graph.new())
  make_read_only()
  expect not read("answers", (edit pager) => graph.has(edit pager, "tap"))
  expect update("answers", (edit _) => {}) fails io.Error { reason: :denied, .. }
}

test "a read-only list of the first format is refused, and left alone" {
  io.make_folders("answers")
  io.save("answers/graph", first_format)
  make_read_only()
  expect read("answers", (edit _) => {}) fails io.Error { reason: :denied, .. }
  expect io.read("answers/graph") == first_format
}

// Reads the list again and again for a minute, taking this long each time.
fn keep_reading(first_after: Duration, each_takes: Duration) {
  stop = Clock.monotonic() + 1m
  _ = tasks.sleep(first_after)
  while Clock.monotonic() < stop {
    read("answers", (edit _) => { _ = tasks.sleep(each_takes) })
  }
}

// Returns how long an edit waits for its turn among these readers, while `other` runs too.
fn wait_among<E>(readers: [(Duration, Duration)], other: concurrent fn() fails E) -> Duration {
  create("answers", graph.new())
  waits = tasks.map_index(readers.size + 2, i => {
    if i > readers.size {
      other()
      return 0s
    }

    if readers.get(i) is some((first_after, each_takes)) {
      keep_reading(first_after, each_takes)
      return 0s
    }

    _ = tasks.sleep(5s)
    asked = Clock.monotonic()
    update("answers", (edit _) => Clock.monotonic() - asked)
  })

  waits[readers.size]
}

test "readers that keep overlapping don't keep an edit out" {
  expect wait_among([(0s, 2s), (1s, 2s)], () => {}) < 3s
}

// When a reader starts and how long it takes, in tenths of a second.
type Tenths = Int where 1 <= it <= 30
type Readers = List<(Tenths, Tenths)> where it.size <= 5

test "an edit waits only for the reads that have begun" (readers: Readers) {
  timings = readers.map(((start, length)) => (100ms * start, 100ms * length))
  longest = timings.map(((_, length)) => length).max() else 0s

  // A waiter tries again every 64 ms at most.
  expect wait_among(timings, () => {}) <= longest + 100ms
}

test "readers that gather behind one edit don't keep the next one out" (readers: Readers) {
  timings = readers.map(((start, length)) => (100ms * start, 100ms * length))
  longest = timings.map(((_, length)) => length).max() else 0s
  waited = wait_among(timings, () => update("answers", (edit _) => { _ = tasks.sleep(8s) }))

  // The first edit has 3 s left, and each of three locks may be tried 64 ms late.
  expect waited <= 3s + longest + 200ms
}

test "readers don't keep an edit out if the graph file is replaced while it waits" {
  waited = wait_among([(0s, 6s), (5500ms, 2s), (6500ms, 2s)], () => {
    _ = tasks.sleep(5200ms)
    io.save("answers/graph", io.read("answers/graph"))
  })

  expect waited < 5s
}
