// Greedily combines groups until no setup needs more of them than the limit.
//
// A setup may never get a file that it didn't ask for, so only setups that use both of two pieces
// can move to their combination. Any other setup keeps the piece that it has, whose files are then
// in two downloads. Each step picks the pair that adds the fewest such bytes for each setup that it
// brings closer to the limit.
part proofs/merging

import bitset { BitSet }
import ./grouping { copies, Group }
import ./state { FileId, LayerLimit }

// A step only pairs up this many of a setup's smallest pieces, so it takes no longer when the
// setup has thousands.
const candidate_count = 32

type PieceId = Size

// A piece names its parts, so that a step needn't copy any files. Only proofs list them.
type Parts = group(Size) | pair(PieceId, PieceId)

data Piece {
  parts: Parts,
  files: ProofOnly<List<FileId>>,
  bytes: Size,
  setups: BitSet,
  is_published: Bool = false,
}

// `by_size` also has pieces that the setup has left, which are dropped when they come up.
data Stack { layer_count: Size = 0, by_size: Heap<(Size, PieceId)> = Heap() }

// `over_limit` is the setups whose stacks are taller than the limit. The stacks say that too, but a
// step intersects it with the setups of each piece that it looks at, which is only fast for a set.
type Merger { limit: LayerLimit, pieces: List<Piece>, stacks: List<Stack>, over_limit: BitSet }

// Returns groups that give each setup the same files as before, in at most `limit` of them.
pub fn merge_to_limit(groups: [Group], setup_count: Size, limit: LayerLimit) -> List<Group> {
  claim every setup: Size {
    every file: FileId { copies(result, setup, file) == copies(groups, setup, file) }
  }

  claim every setup in 0..setup_count { result.count(group => group.setups.has(setup)) <= limit }

  stacks = List.filled_by(setup_count, _ => Stack {})
  var merger = Merger { limit, pieces: [], stacks, over_limit: BitSet.new() }
  for position, group in groups {
    invariant every setup: Size {
      every file: FileId {
        copies_in(merger.pieces, setup, file) == copies(groups[..position], setup, file)
      }
    }

    Group { bytes, setups, is_published, .. } = group
    merger.add(Piece {
      parts: :group(position),
      files: proof_only(group.files),
      bytes,
      setups,
      is_published,
    })
  }

  merger.reach_limit(proof_only(groups))
  merger.groups_in_use(groups)
}

// Each step takes a layer from a setup that's over the limit, and gives none to any other.
fn Merger.reach_limit(edit self, groups: ProofOnly<List<Group>>) {
  proved require @is_consistent(), are_made_from(@pieces, groups)
  claim terminates
  claim are_made_from(@pieces, groups)
  claim every setup in 0..(old @stacks).size { piece_count(@pieces, setup) <= old @limit }
  claim every setup: Size {
    every file: FileId {
      copies_in(@pieces, setup, file) == copies_in(old @pieces, setup, file)
    }
  }

  while @tallest_over_limit() is some(setup) {
    invariant @is_consistent() and are_made_from(@pieces, groups)

    // A step only changes which pieces a setup's files are in.
    invariant every other: Size {
      every file: FileId {
        copies_in(@pieces, other, file) == copies_in(old @pieces, other, file)
      }
    }

    decreases @stacks.sum(stack => stack.layer_count)

    spec before = @stacks
    candidates = @stacks[setup].smallest_pieces(@pieces, setup)
    (first, second) = @cheapest_pair(candidates)
    @combine(first, second, groups)
    proof fewer_in_all(before, @stacks, setup)
  }
}

fn Merger.add(edit self, take piece: Piece) {
  proved require @is_consistent()
  claim @is_consistent() and @limit == old @limit and @stacks.size == (old @stacks).size
  claim identical(@pieces, old @pieces + [piece])

  setups = piece.setups.list()
  for done, setup in setups {
    invariant every other, stack in @stacks {
      @over_limit.has(other) == (stack.layer_count > @limit)
        and stack.layer_count == (old @stacks)[other].layer_count + Int(setups[..done].has(other))
    }

    invariant every other, stack in @stacks {
      every id: PieceId {
        stack.entries_for(id)
          == (old @stacks)[other].entries_for(id)
            + Int(id == @pieces.size and setups[..done].has(other))
      }
    }

    @stacks[setup].by_size.push((piece.bytes, @pieces.size), (a, b) => a < b)
    @set_layer_count(setup, @stacks[setup].layer_count + 1)
  }

  @pieces.push(piece)
}

fn Merger.set_layer_count(edit self, setup: Size, count: Size) {
  @stacks[setup].layer_count = count
  if count > @limit { @over_limit.add(setup) } else { @over_limit.remove(setup) }
}

fn Merger.tallest_over_limit(self) -> Size? {
  tallest = try @stacks.find_max_by(stack => stack.layer_count)
  if @over_limit.has(tallest) { tallest } else { none }
}

fn Stack.smallest_pieces(edit self, pieces: [Piece], setup: Size) -> List<PieceId> {
  proved require @agrees_with(pieces, setup)
  claim @agrees_with(pieces, setup)
  claim result.all_distinct(id => id)
  claim every id in result { id < pieces.size and pieces[id].setups.has(setup) }
  claim if piece_count(pieces, setup) >= 2 { result.size >= 2 }

  var found = List<PieceId>()
  while found.size < candidate_count and @by_size.pop((a, b) => a < b) is some((_, id)) {
    invariant found.all_distinct(other => other)
    invariant every other in found { other < pieces.size and pieces[other].setups.has(setup) }
    invariant every other: PieceId {
      Int(other < pieces.size and pieces[other].setups.has(setup))
        <= @entries_for(other) + found.count_of(other)
        <= Int(other < pieces.size)
    }

    decreases @by_size.size

    if pieces[id].setups.has(setup) { found.push(id) }
  }

  prove if found.size < 2 { piece_count(pieces, setup) < 2 } by {
    at_most_one(pieces, setup, found.first() else 0)
  }

  spec popped = self
  for done, id in found {
    invariant every other: PieceId {
      @entries_for(other) == popped.entries_for(other) + found[..done].count_of(other)
    }

    @by_size.push((pieces[id].bytes, id), (a, b) => a < b)
  }

  found
}

// The candidates are two or more pieces of a setup that's over the limit. Among pairs that cost the
// same it takes the smallest, since a large layer is the one that's most worth sharing later.
fn Merger.cheapest_pair(self, candidates: [PieceId]) -> (PieceId, PieceId) {
  proved require candidates.size >= 2, candidates.all_distinct(id => id)
  claim is_pair(candidates, result.0, result.1)

  user_counts = candidates.map(id => @pieces[id].setups.count())
  var best: (Int, Int, PieceId, PieceId)? = none
  for i, first_id in candidates {
    first = @pieces[first_id]
    var in_need = copy first.setups
    in_need.retain_all(@over_limit)
    for j in i + 1..candidates.size {
      invariant if best is some((_, _, a, b)) { is_pair(candidates, a, b) } else { j == 1 }

      second = @pieces[candidates[j]]
      helped = in_need.count_shared(second.setups)
      moved = if moves_all(first, second) {
        first.setups.count_shared(second.setups)
      } else {
        helped
      }

      duplicated =
        first.bytes_left(user_counts[i] - moved) + second.bytes_left(user_counts[j] - moved)
      cost = duplicated.ceil_div(helped)
      choice = (cost, first.bytes + second.bytes, first_id, candidates[j])
      if best is not some(cheapest) or choice < cheapest { best = choice }
    }
  }

  // Merging never gets stuck for want of a pair.
  prove best is not none
  (_, _, first_id, second_id) = best else panic("a setup that's over the limit has two pieces")
  (first_id, second_id)
}

// How many of a piece's bytes still exist apart from a combination, if this many setups stay.
fn Piece.bytes_left(self, staying: Int) -> Int {
  if staying > 0 or @is_published { @bytes } else { 0 }
}

// Whether setups that are within the limit move to a combination too. That adds no bytes, and may
// leave one of the pair unused. But they keep a published layer, which technicians may hold.
fn moves_all(first: Piece, second: Piece) -> Bool {
  not first.is_published and not second.is_published
}

fn Merger.combine(edit self, first: PieceId, second: PieceId, groups: ProofOnly<List<Group>>) {
  proved require @is_consistent(), are_made_from(@pieces, groups)
  proved require first != second, first < @pieces.size, second < @pieces.size
  claim @is_consistent() and are_made_from(@pieces, groups)
  claim @limit == old @limit and @stacks.size == (old @stacks).size
  claim every setup: Size {
    every file: FileId {
      copies_in(@pieces, setup, file) == copies_in(old @pieces, setup, file)
    }
  }

  // No setup gains a piece, and each that has both and is over the limit loses one.
  claim every setup: Size {
    has_both = (old @pieces)[first].setups.has(setup) and (old @pieces)[second].setups.has(setup)
    piece_count(@pieces, setup) + Int(has_both and (old @over_limit).has(setup))
      <= piece_count(old @pieces, setup)
  }

  var moving = copy @pieces[first].setups
  moving.retain_all(@pieces[second].setups)
  if not moves_all(@pieces[first], @pieces[second]) { moving.retain_all(@over_limit) }
  @leave(first, moving)
  @leave(second, moving)
  bytes = @pieces[first].bytes + @pieces[second].bytes
  spec files = @pieces[first].files + @pieces[second].files
  @add(Piece { parts: :pair(first, second), files: proof_only(files), bytes, setups: moving })
}

// Takes a piece away from some of the setups that have it.
fn Merger.leave(edit self, id: PieceId, leaving: BitSet) {
  proved require @is_consistent(), id < @pieces.size
  proved require every setup: Size {
    if leaving.has(setup) { @pieces[id].setups.has(setup) }
  }

  claim @is_consistent() and @limit == old @limit and @stacks.size == (old @stacks).size
  claim @pieces.size == (old @pieces).size
  claim identical(@pieces, (old @pieces).with_item_at(id, Piece {
    ..(old @pieces)[id],
    setups: @pieces[id].setups,
  }))

  claim every setup: Size {
    @pieces[id].setups.has(setup)
      == ((old @pieces)[id].setups.has(setup) and not leaving.has(setup))
  }

  setups = leaving.list()
  for done, setup in setups {
    invariant every other, stack in @stacks {
      @over_limit.has(other) == (stack.layer_count > @limit)
        and stack.layer_count == (old @stacks)[other].layer_count - Int(setups[..done].has(other))
        and identical(stack.by_size, (old @stacks)[other].by_size)
    }

    @set_layer_count(setup, @stacks[setup].layer_count - 1)
  }

  @pieces[id].setups.remove_all(leaving)
}

// Returns a group for each piece that some setup still has.
fn Merger.groups_in_use(self, groups: [Group]) -> List<Group> {
  proved require are_made_from(@pieces, groups)
  claim every setup: Size {
    result.count(group => group.setups.has(setup)) == piece_count(@pieces, setup)
  }

  claim every setup: Size {
    every file: FileId {
      copies(result, setup, file) == copies_in(@pieces, setup, file)
    }
  }

  var merged = List<Group>()
  for id, Piece { bytes, setups, is_published, .. } in @pieces {
    invariant every setup: Size {
      merged.count(group => group.setups.has(setup)) == piece_count(@pieces[..id], setup)
    }

    invariant every setup: Size {
      every file: FileId {
        copies(merged, setup, file) == copies_in(@pieces[..id], setup, file)
      }
    }

    if not setups.is_empty() {
      merged.push(Group { files: @files_of(id, groups), bytes, setups, is_published })
    }
  }

  merged
}

fn Merger.files_of(self, id: PieceId, groups: [Group]) -> List<FileId> {
  proved require are_made_from(@pieces, groups), id < @pieces.size
  claim every file: FileId { result.count_of(file) == @pieces[id].files.count_of(file) }

  var files = List<FileId>(), pending: List<PieceId> = [id]
  while pending.pop() is some(next) {
    invariant every part in pending { part < @pieces.size }
    invariant every file: FileId {
      files.count_of(file) + pending.sum(part => @copies_of(part, file)) == @copies_of(id, file)
    }

    match @pieces[next].parts {
      :group(position) => files.extend(groups[position].files)
      :pair(first, second) => pending.extend([first, second])
    }
  }

  files.sort()
  files
}
