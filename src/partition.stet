// A partition of the numbers below some size, whose blocks can be split in time that's proportional
// to the members that were marked.

// A block's members are `members[start..end]`, and the first `marked` of them are marked.
data Block { start: Size, end: Size, marked: Size = 0 }

pub type Partition {
  pub readonly block_of: List<Size>,
  blocks: List<Block>,
  members: List<Size>,
  // Where each number is in `members`.
  place_of: List<Size>,
  // The blocks that have a marked member.
  touched: List<Size> = [],
}

pub fn Partition.new(take block_of: List<Size>, block_count: Size) -> Partition {
  var sizes = List<Size>.filled(block_count, 0)
  for block in block_of { sizes[block] += 1 }

  var blocks = List<Block>(), start: Size = 0
  for size in sizes {
    blocks.push(Block { start, end: start })
    start += size
  }

  var members = List<Size>.filled(block_of.size, 0), place_of = List<Size>()
  for member, block in block_of {
    members[blocks[block].end] = member
    place_of.push(blocks[block].end)
    blocks[block].end += 1
  }

  Partition { block_of, blocks, members, place_of }
}

pub fn Partition.block_count(self) -> Size { @blocks.size }

pub fn Partition.members_of(self, block: Size) -> [Size] {
  @members[@blocks[block].start..@blocks[block].end]
}

pub fn Partition.mark(edit self, member: Size) {
  edit block = @blocks[@block_of[member]]
  place = @place_of[member]
  first_unmarked = block.start + block.marked
  if place < first_unmarked { return }
  if block.marked == 0 { @touched.push(@block_of[member]) }
  block.marked += 1

  @members.swap(place, first_unmarked)
  @place_of[@members[place]] = place
  @place_of[member] = first_unmarked
}

// Separates each block's marked members from its others, and clears the marks. The smaller half
// becomes a new block at the end, so a member moves at most log2(size) times in all.
pub fn Partition.split_marked(edit self) {
  while @touched.pop() is some(block) {
    Block { start, end, marked } = @blocks[block]
    var kept = Block { start, end: start + marked }, moved = Block { start: start + marked, end }
    if marked < end - moved.start { swap(edit kept, edit moved) }
    @blocks[block] = kept
    if moved.start == moved.end { continue }

    for member in @members[moved.start..moved.end] { @block_of[member] = @blocks.size }
    @blocks.push(moved)
  }
}
