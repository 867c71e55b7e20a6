// Greedily combines groups until no setup needs more of them than the limit.
//
// A setup may never get a file that it didn't ask for, so only setups that use both of two pieces
// can move to their combination. Any other setup keeps the piece that it has, whose files are then
// in two downloads. Each step picks the pair that adds the fewest such bytes for each setup that it
// brings closer to the limit.
import bitset { BitSet }
import ./grouping { Group }
import ./state { FileId, LayerLimit }

// A step only pairs up this many of a setup's smallest pieces, so it takes no longer when the
// setup has thousands.
const candidate_count = 32

type PieceId = Size

// A piece names its parts, so that a step needn't copy any files.
type Parts = group(Size) | pair(PieceId, PieceId)
data Piece { parts: Parts, bytes: Size, setups: BitSet, is_published: Bool = false }

// `by_size` also has pieces that the setup has left, which are dropped when they come up.
data Stack { layer_count: Size = 0, by_size: Heap<(Size, PieceId)> = Heap() }

type Merger { limit: LayerLimit, pieces: List<Piece>, stacks: List<Stack>, over_limit: BitSet }

// Returns groups that give each setup the same files as before, in at most `limit` of them.
pub fn merge_to_limit(groups: [Group], setup_count: Size, limit: LayerLimit) -> List<Group> {
  stacks = List.filled_by(setup_count, _ => Stack {})
  var merger = Merger { limit, pieces: [], stacks, over_limit: BitSet.new() }
  for position, group in groups {
    Group { bytes, setups, is_published, .. } = group
    merger.add(Piece { parts: :group(position), bytes, setups, is_published })
  }

  while merger.tallest_over_limit() is some(setup) {
    (first, second) = merger.cheapest_pair(merger.smallest_pieces(setup))
    merger.combine(first, second)
  }

  merger.pieces.filter(piece => not piece.setups.is_empty()).map(piece => {
    Piece { bytes, setups, is_published, .. } = piece
    Group { files: merger.files_of(piece, groups), bytes, setups, is_published }
  })
}

fn Merger.add(edit self, take piece: Piece) {
  for setup in piece.setups.iter() {
    @stacks[setup].by_size.push((piece.bytes, @pieces.size), (a, b) => a < b)
    @set_layer_count(setup, @stacks[setup].layer_count + 1)
  }

  @pieces.push(piece)
}

fn Merger.set_layer_count(edit self, setup: Size, count: Size) {
  @stacks[setup].layer_count = count
  if count > @limit { @over_limit.add(setup) } else { @over_limit.remove(setup) }
}

fn Merger.tallest_over_limit(self) -> Size? {
  tallest = try @stacks.find_max_by(stack => stack.layer_count)
  if @over_limit.has(tallest) { tallest } else { none }
}

fn Merger.smallest_pieces(edit self, setup: Size) -> List<PieceId> {
  edit by_size = @stacks[setup].by_size
  var found = List<PieceId>()
  while found.size < candidate_count and by_size.pop((a, b) => a < b) is some((_, id)) {
    if @pieces[id].setups.has(setup) { found.push(id) }
  }

  for id in found { by_size.push((@pieces[id].bytes, id), (a, b) => a < b) }
  found
}

// The candidates are two or more pieces of a setup that's over the limit. Among pairs that cost the
// same it takes the smallest, since a large layer is the one that's most worth sharing later.
fn Merger.cheapest_pair(self, candidates: [PieceId]) -> (PieceId, PieceId) {
  user_counts = candidates.map(id => @pieces[id].setups.count())
  var best: (Int, Int, PieceId, PieceId)? = none
  for i, first_id in candidates {
    first = @pieces[first_id]
    var in_need = copy first.setups
    in_need.retain_all(@over_limit)
    for j in i + 1..candidates.size {
      second = @pieces[candidates[j]]
      helped = in_need.count_shared(second.setups)
      moved = if moves_all(first, second) {
        first.setups.count_shared(second.setups)
      } else {
        helped
      }

      duplicated =
        first.bytes_left(user_counts[i] - moved) + second.bytes_left(user_counts[j] - moved)
      cost = duplicated.ceil_div(helped)
      choice = (cost, first.bytes + second.bytes, first_id, candidates[j])
      if best is not some(cheapest) or choice < cheapest { best = choice }
    }
  }

  (_, _, first_id, second_id) = best else panic("a setup that's over the limit has two pieces")
  (first_id, second_id)
}

// How many of a piece's bytes still exist apart from a combination, if this many setups stay.
fn Piece.bytes_left(self, staying: Int) -> Int {
  if staying > 0 or @is_published { @bytes } else { 0 }
}

// Whether setups that are within the limit move to a combination too. That adds no bytes, and may
// leave one of the pair unused. But they keep a published layer, which technicians may hold.
fn moves_all(first: Piece, second: Piece) -> Bool {
  not first.is_published and not second.is_published
}

fn Merger.combine(edit self, first: PieceId, second: PieceId) {
  var moving = copy @pieces[first].setups
  moving.retain_all(@pieces[second].setups)
  if not moves_all(@pieces[first], @pieces[second]) { moving.retain_all(@over_limit) }
  for id in [first, second] { @pieces[id].setups.remove_all(moving) }
  for setup in moving.iter() { @set_layer_count(setup, @stacks[setup].layer_count - 2) }
  bytes = @pieces[first].bytes + @pieces[second].bytes
  @add(Piece { parts: :pair(first, second), bytes, setups: moving })
}

fn Merger.files_of(self, piece: Piece, groups: [Group]) -> List<FileId> {
  var files = List<FileId>(), pending: List<Parts> = [piece.parts]
  while pending.pop() is some(parts) {
    match parts {
      :group(position) => files.extend(groups[position].files)
      :pair(first, second) => pending.extend([@pieces[first].parts, @pieces[second].parts])
    }
  }

  files.sort()
  files
}
