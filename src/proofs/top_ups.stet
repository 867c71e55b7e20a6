// What follows from the claims about a top-up.
part of top_ups

// A top-up is as long as an earlier visit said, whatever has been added to the store since. The one
// exception is a held layer that the store didn't know then (NOTES.md).
pub proof fn length_never_changes(
  earlier: State,
  later: State,
  wanted: TopUpRequest,
  promised: TopUp,
  sent: TopUp,
) {
  require promised.answers(earlier, wanted), sent.answers(later, wanted)
  require later.keeps_files_of(earlier)
  require every sha256: Digest {
    if earlier.contents.row(sha256) is some(content) { later.contents.row(sha256) == content }
  }

  require every id: Digest {
    if wanted.layers.has(id) or wanted.held.has(id) {
      later.layers.row(id) == earlier.layers.row(id)
        and if earlier.layers.row(id) is some(layer) { earlier.has_files(layer.files) }
    }
  }

  claim sent.bytes == promised.bytes

  // Both have the same contents in ascending order, so they have the same files.
  same_members_sorted(promised.contents(), sent.contents(), (a, b) => a < b)
}
