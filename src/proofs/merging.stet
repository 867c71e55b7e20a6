// The terms and lemmas that merging's own proofs use.
part of merging

// The `files` that proofs keep for each piece are those of its parts.
spec fn are_made_from(pieces: [Piece], groups: [Group]) -> Bool {
  every piece in pieces {
    match piece.parts {
      :group(position) => position < groups.size and piece.files == groups[position].files
      :pair(first, second) => first < pieces.size
        and second < pieces.size
        and piece.files == pieces[first].files + pieces[second].files
    }
  }
}

// How many times a setup gets a file from its pieces.
spec fn copies_in(pieces: [Piece], setup: Size, file: FileId) -> Int {
  pieces.sum(piece => if piece.setups.has(setup) { piece.files.count_of(file) } else { 0 })
}

spec fn piece_count(pieces: [Piece], setup: Size) -> Int {
  pieces.count(piece => piece.setups.has(setup))
}

spec fn Stack.entries_for(self, id: PieceId) -> Int {
  @by_size.items().count(entry => entry.1 == id)
}

// The stack counts and lists each of the setup's pieces once.
spec fn Stack.agrees_with(self, pieces: [Piece], setup: Size) -> Bool {
  @layer_count == piece_count(pieces, setup) and every id: PieceId {
    Int(id < pieces.size and pieces[id].setups.has(setup))
      <= @entries_for(id)
      <= Int(id < pieces.size)
  }
}

spec fn Merger.is_consistent(self) -> Bool {
  every setup, stack in @stacks {
    stack.agrees_with(@pieces, setup) and @over_limit.has(setup) == (stack.layer_count > @limit)
  }
}

spec fn is_pair(candidates: [PieceId], first: PieceId, second: PieceId) -> Bool {
  first != second and candidates.has(first) and candidates.has(second)
}

spec fn Merger.copies_of(self, id: PieceId, file: FileId) -> Int {
  if id < @pieces.size { @pieces[id].files.count_of(file) } else { 0 }
}

// If no stack grows and one shrinks, so does their total.
proof fn fewer_in_all(before: [Stack], after: [Stack], setup: Size) {
  require before.size == after.size,
    every i in 0..after.size { after[i].layer_count <= before[i].layer_count }
  claim after.sum(stack => stack.layer_count)
      + Int(setup < after.size and after[setup].layer_count < before[setup].layer_count)
    <= before.sum(stack => stack.layer_count)

  if after.size > 0 {
    fewer_in_all(before[..after.size - 1], after[..after.size - 1], setup)
  }
}

proof fn at_most_one(pieces: [Piece], setup: Size, only: PieceId) {
  require every id, piece in pieces { id == only or not piece.setups.has(setup) }
  claim piece_count(pieces, setup) <= Int(only < pieces.size)
}
