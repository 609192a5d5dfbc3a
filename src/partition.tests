test "the smaller half of a block becomes the new one" {
  var partition = Partition.new([0, 1, 0, 0, 1, 0], 2)
  for member in each([5, 0, 3, 0], [2, 2, 2, 2]) { partition.mark(member) }
  partition.split_marked()
  expect partition.block_of == [0, 1, 2, 0, 1, 0]
  expect partition.members_of(0).sorted() == [0, 3, 5] and partition.members_of(2) == [2]
}

test "a block that's all marked stays whole, and loses its marks" {
  var partition = Partition.new([0, 0, 0], 1)
  for member in 0..3 { partition.mark(member) }
  partition.split_marked()
  expect partition.block_count() == 1
  partition.mark(1)
  partition.split_marked()
  expect partition.block_of == [0, 1, 0]
}
