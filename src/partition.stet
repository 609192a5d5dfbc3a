// A partition of the numbers below some size, whose blocks can be split in time that's proportional
// to the members that were marked.

// A block's members are `members[start..end]`, and the first `marked` of them are marked.
data Block { start: Size, end: Size, marked: Size = 0 }

pub type Partition {
  pub readonly block_of: List<Size>,
  blocks: List<Block>,
  members: List<Size>,
  // Where each number is in `members`.
  place_of: List<Size>,
  // The blocks that have a marked member.
  touched: List<Size> = [],
}
  claim @place_of.size == @block_of.size and @members.size == @block_of.size
  // Each number is at its place, which is in its block.
  claim every member, block in @block_of {
    block < @blocks.size
      and @blocks[block].start <= @place_of[member] < @blocks[block].end
      and @members.get(@place_of[member]) == member
  }
  // A block has no other members.
  claim every index, block in @blocks {
    block.start + block.marked <= block.end and every place in block.start..block.end {
      @members.get(place) is some(member)
        and @block_of.get(member) == index
        and @place_of.get(member) == place
    }
  }
  claim every index, block in @blocks { block.marked == 0 or @touched.has(index) }

pub spec fn Partition.is_marked(self, member: Int) -> Bool {
  @block_of.get(member) is some(index)
    and @place_of[member] < @blocks[index].start + @blocks[index].marked
}

pub spec fn Partition.has_no_marks(self) -> Bool {
  every member in 0..@block_of.size { not @is_marked(member) }
}

// Whether two numbers will share a block once the marked ones are split off.
pub spec fn Partition.stay_together(self, one: Int, other: Int) -> Bool {
  @block_of.get(one) == @block_of.get(other) and @is_marked(one) == @is_marked(other)
}

pub fn Partition.new(take block_of: List<Size>, block_count: Size) -> Partition {
  claim result.block_of == block_of and result.has_no_marks()

  var sizes = List<Size>.filled(block_count, 0)
  for member, block in block_of {
    invariant every other in 0..block_count { sizes[other] == block_of[..member].count_of(other) }

    sizes[block] += 1
  }

  var blocks = List<Block>(), start: Size = 0
  for size in sizes {
    invariant every j in 0..blocks.size {
      every i in 0..j { blocks[i].start + sizes[i] <= blocks[j].start }
    }

    blocks.push(Block { start, end: start })
    start += size
  }

  var members = List<Size>.filled(block_of.size, 0), place_of = List<Size>()
  for member, block in block_of {
    invariant every at, other in blocks {
      other.marked == 0 and other.end == other.start + block_of[..member].count_of(at)
    }

    members[blocks[block].end] = member
    place_of.push(blocks[block].end)
    blocks[block].end += 1
  }

  Partition { block_of, blocks, members, place_of }
}

pub fn Partition.block_count(self) -> Size { @blocks.size }

pub fn Partition.members_of(self, block: Size) -> [Size] {
  claim every member in result { @block_of.get(member) == block }
  claim every member, other in @block_of { other != block or result.has(member) }

  @members[@blocks[block].start..@blocks[block].end]
}

pub fn Partition.mark(edit self, member: Size) {
  claim @block_of == old @block_of
  claim every other in 0..@block_of.size {
    @is_marked(other) == (other == member or (old self).is_marked(other))
  }

  edit block = @blocks[@block_of[member]]
  place = @place_of[member]
  first_unmarked = block.start + block.marked
  if place < first_unmarked { return }
  if block.marked == 0 { @touched.push(@block_of[member]) }
  block.marked += 1

  @members.swap(place, first_unmarked)
  @place_of[@members[place]] = place
  @place_of[member] = first_unmarked
}

// Separates each block's marked members from its others, and clears the marks. The smaller half
// becomes a new block at the end, so a member moves at most log2(size) times in all.
pub fn Partition.split_marked(edit self) {
  claim @block_of.size == old @block_of.size and @has_no_marks()
  claim every one in 0..@block_of.size {
    every other in 0..@block_of.size {
      @stay_together(one, other) == (old self).stay_together(one, other)
    }
  }

  while not @touched.is_empty() { @split_last_touched() }
}

fn Partition.split_last_touched(edit self) {
  claim @block_of.size == old @block_of.size
  claim every one in 0..@block_of.size {
    every other in 0..@block_of.size {
      @stay_together(one, other) == (old self).stay_together(one, other)
    }
  }

  block = @touched.pop() else return
  Block { start, end, marked } = @blocks[block]
  var kept = Block { start, end: start + marked }, moved = Block { start: start + marked, end }
  if marked < end - moved.start { swap(edit kept, edit moved) }
  @blocks[block] = kept
  if moved.start == moved.end { return }

  for place in moved.start..moved.end {
    invariant every member, was in old @block_of {
      @block_of[member] == if moved.start <= @place_of[member] < place { @blocks.size } else { was }
    }

    @block_of[@members[place]] = @blocks.size
  }

  @blocks.push(moved)
}
