import system { FakeDisk }
import ./audit
import ./graph { Batch, Change }
import ./model { Spelling, spell }
import ./search { Everything }

with Fs, Disk, FileInfo, FileControl = FakeDisk.new()

fn all_words(edit pager: Pager) -> List<Text> { search.find(edit pager, Everything {}) }

test "packing keeps the words, and edits go on from it" (batches: List<List<(Spelling, Bool)>>) {
  var packed = graph.new(), unpacked = graph.new()
  for changes in batches {
    batch =
      Batch.of(changes.map(((letters, is_wanted)) => Change { word: spell(letters), is_wanted }))
    expect graph.apply(edit packed, batch) == graph.apply(edit unpacked, batch)
    compact(edit packed)
    audit.check(edit packed)
    expect layout.get(edit packed, :free_bytes) == 0
    expect all_words(edit packed) == all_words(edit unpacked)
  }
}
