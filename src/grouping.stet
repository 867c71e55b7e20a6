// Groups files by which setups need them. A setup is known here by its position in a list.
import bitset { BitSet }
import ./state { FileId }

// Files that are downloaded together by each of `setups`.
pub data Group { files: List<FileId>, bytes: Size, setups: BitSet }

// Returns one group for each combination of setups that need some file. No file is in two groups,
// so as layers they'd waste nothing, but a setup may need too many of them.
pub fn group_files(setups: [List<FileId>], bytes_of: fn(FileId) -> Size) -> List<Group> {
  var needed_by = Map<FileId, BitSet>()
  for setup, files in setups {
    for file in files {
      needed_by.get_or_insert_by(file, () => BitSet.new()).add(setup)
    }
  }

  var groups = List<Group>(), positions = Map<List<u64>, Size>()
  for file, users in needed_by {
    position = positions.get_or_insert(users.key(), groups.size)
    if position == groups.size { groups.push(Group { files: [], bytes: 0, setups: users }) }
    groups[position].files.push(file)
    groups[position].bytes += bytes_of(file)
  }

  groups
}

test "files that the same setups need are one group" {
  groups = group_files([[1, 2, 3], [1, 2, 4], [], [1, 2, 4, 5]], file => file * 10)
  expect groups.map(group => (group.files, group.bytes, group.setups.list()))
    == [([1, 2], 30, [0, 1, 3]), ([3], 30, [0]), ([4], 40, [1, 3]), ([5], 50, [3])]
}
