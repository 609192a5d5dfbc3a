// Finds which nodes have the same shape, by Hopcroft's partition refinement.

import ./partition { Partition }
import ./sameness {
  has_no_twins, image_has_the_same_shape, joins_all_alike, one_image_is_one_shape, same_shape,
  same_shape_unrolls, twins_compare_the_same,
}
import ./type_graph { Head, Node, TypeGraph, check_image, keeps_shapes }

// `graph` has one node for each shape, and `shape_of` leads there from each of the original nodes.
pub data Shapes { graph: TypeGraph, shape_of: List<Size> }

// Whether two of a graph's nodes get one number exactly when they have one shape.
pub spec fn Shapes.are_those_of(self, graph: TypeGraph) -> Bool {
  keeps_shapes(graph, @shape_of, @graph) and every one in 0..graph.nodes.size {
    every other in 0..graph.nodes.size {
      (@shape_of[one] == @shape_of[other]) == same_shape(graph, one, graph, other)
    }
  }
}

// That it never separates nodes of one shape is proved. That it separates all others is checked.
pub fn find_shapes(graph: TypeGraph) -> Shapes {
  claim result.are_those_of(graph) and has_no_twins(result.graph)
  claim if graph.has_each_distinct_type_once() { result.graph.has_each_distinct_type_once() }

  shapes = propose_shapes(graph)
  if not check_image(graph, shapes.shape_of, shapes.graph) {
    panic("refinement grouped two types that differ")
  }

  prove every one, shape in shapes.shape_of {
    every other, twin in shapes.shape_of {
      if shape == twin { same_shape(graph, one, graph, other) }
    }
  } by {
    one_image_is_one_shape(graph, shapes.shape_of, one, graph, shapes.shape_of, other, shapes.graph)
  }

  prove every one, shape in shapes.shape_of {
    every other, twin in shapes.shape_of {
      same_shape(shapes.graph, shape, shapes.graph, twin) == (shape == twin)
    }
  } by {
    image_has_the_same_shape(graph, shapes.shape_of, shapes.graph, one)
    image_has_the_same_shape(graph, shapes.shape_of, shapes.graph, other)  // Each has its twin.
    twins_compare_the_same(graph, one, other, shapes.graph, shape, twin)
  }

  shapes
}

fn propose_shapes(graph: TypeGraph) -> Shapes {
  claim joins_all_alike(graph, result.shape_of)
  claim every at in 0..result.graph.nodes.size {
    any shape in result.shape_of { shape == at }
  }

  var partition = partition_by_head(graph)
  refine(edit partition, graph)

  // Shapes are numbered in the order of their first nodes, which keeps a wrapper after its part.
  var first_nodes = Map<Size, Size>(), shape_of = List<Size>()
  for at, block in partition.block_of {
    invariant shape_of.size == at
    invariant every number in 0..first_nodes.size {
      any shape in shape_of { shape == number }
    }

    invariant every done, shape in shape_of {
      shape < first_nodes.size and first_nodes.entry_list()[shape].key == partition.block_of[done]
    }

    shape_of.push(first_nodes.position_or_insert(block, at))
  }

  nodes = first_nodes.map((_, at) => {
    Node { head: graph.nodes[at].head, parts: graph.nodes[at].parts.map(part => shape_of[part]) }
  })

  Shapes { graph: TypeGraph { nodes }, shape_of }
}

fn partition_by_head(graph: TypeGraph) -> Partition {
  claim joins_all_alike(graph, result.block_of) and result.has_no_marks()

  var blocks = Map<Head, Size>(), block_of = List<Size>()
  for at, node in graph.nodes {
    invariant block_of.size == at
    invariant every done, block in block_of { blocks.get(graph.nodes[done].head) == block }

    block_of.push(blocks.get_or_insert(node.head, blocks.size))
  }

  Partition.new(block_of, blocks.size)
}

// A node that has some other node as its part at this position.
data User { node: Size, position: Size }

spec fn part_of(graph: TypeGraph, user: User) -> Size? {
  (try graph.nodes.get(user.node)).parts.get(user.position)
}

spec fn lists_all_users(graph: TypeGraph, users: [List<User>]) -> Bool {
  users.size == graph.nodes.size and every at in 0..users.size {
    every user: User { users[at].has(user) == (part_of(graph, user) == at) }
  }
}

fn users_of(graph: TypeGraph) -> List<List<User>> {
  claim lists_all_users(graph, result)

  var users = List.filled(graph.nodes.size, List<User>())
  for at, node in graph.nodes {
    invariant every used in 0..users.size {
      every user: User {
        users[used].has(user) == (user.node < at and part_of(graph, user) == used)
      }
    }

    for position, part in node.parts {
      invariant every used in 0..users.size {
        every user: User {
          is_done = user.node < at or (user.node == at and user.position < position)
          users[used].has(user) == (is_done and part_of(graph, user) == used)
        }
      }

      users[part].push(User { node: at, position })
    }
  }

  users
}

// Each block has one turn, in which it separates the nodes whose part at some position is in it
// from those whose part isn't. If a block splits after its turn, a turn for the new half settles
// the other half too. The new half is the smaller, so m edges take O(m log n) time.
fn refine(edit partition: Partition, graph: TypeGraph) {
  proved require joins_all_alike(graph, partition.block_of), partition.has_no_marks()
  claim joins_all_alike(graph, partition.block_of)

  users = users_of(graph)
  var turn = 0
  while turn < partition.block_count() {
    invariant joins_all_alike(graph, partition.block_of), partition.has_no_marks()

    // They're gathered first, since the block may split itself.
    gathered = users_by_position(users, partition.members_of(turn))

    // Nodes of one shape have parts of one shape, and those are in one block.
    prove every position, nodes in gathered {
      every one in 0..graph.nodes.size {
        every other in 0..graph.nodes.size {
          if same_shape(graph, one, graph, other) { nodes.has(one) == nodes.has(other) }
        }
      }
    } by {
      same_shape_unrolls(graph, one, graph, other)
      prove nodes.has(one)
        == (part_of(graph, User { node: one, position }) is some(part)
          and partition.block_of[part] == turn)
      prove nodes.has(other)
        == (part_of(graph, User { node: other, position }) is some(part)
          and partition.block_of[part] == turn)
    }

    for _, nodes in gathered {
      invariant joins_all_alike(graph, partition.block_of), partition.has_no_marks()

      split_off(edit partition, nodes)
    }

    turn += 1
  }
}

// Groups the users of some nodes by the position at which they use one.
fn users_by_position(users: [List<User>], members: [Size]) -> Map<Size, List<Size>> {
  claim every user: User {
    is_listed(result, user)
      == any member in members { users.get(member) is some(all) and all.has(user) }
  }

  var gathered = Map<Size, List<Size>>()
  for member in members {
    spec before = gathered
    for added, user in users[member] {
      invariant every other: User {
        is_listed(gathered, other)
          == (is_listed(before, other) or users[member][..added].has(other))
      }

      gathered.get_or_insert(user.position, []).push(user.node)
    }
  }

  gathered
}

spec fn is_listed(gathered: Map<Size, List<Size>>, user: User) -> Bool {
  gathered.get(user.position) is some(nodes) and nodes.has(user.node)
}

fn split_off(edit partition: Partition, nodes: [Size]) {
  proved require partition.has_no_marks()
  claim partition.has_no_marks() and partition.block_of.size == old partition.block_of.size
  claim every one, block in old partition.block_of {
    every other, twin in old partition.block_of {
      (partition.block_of[one] == partition.block_of[other])
        == (block == twin and nodes.has(one) == nodes.has(other))
    }
  }

  for done, node in nodes {
    invariant every other in 0..partition.block_of.size {
      partition.is_marked(other) == nodes[..done].has(other)
    }

    partition.mark(node)
  }

  partition.split_marked()
}
