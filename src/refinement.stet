// Finds which nodes have the same shape, by Hopcroft's partition refinement.

import ./partition { Partition }
import ./type_graph { Head, Node, TypeGraph, check_image, keeps_shapes }

// `graph` has one node for each shape, and `shape_of` leads there from each of the original nodes.
pub data Shapes { graph: TypeGraph, shape_of: List<Size> }

pub fn find_shapes(graph: TypeGraph) -> Shapes {
  claim keeps_shapes(graph, result.shape_of, result.graph)

  shapes = propose_shapes(graph)
  if not check_image(graph, shapes.shape_of, shapes.graph) {
    panic("refinement grouped two types that differ")
  }

  shapes
}

fn propose_shapes(graph: TypeGraph) -> Shapes {
  var partition = partition_by_head(graph)
  refine(edit partition, users_of(graph))

  // Shapes are numbered in the order of their first nodes, which keeps a wrapper after its part.
  var first_nodes = Map<Size, Size>(), shape_of = List<Size>()
  for at, block in partition.block_of { shape_of.push(first_nodes.position_or_insert(block, at)) }

  nodes = first_nodes.map((_, at) => {
    Node { head: graph.nodes[at].head, parts: graph.nodes[at].parts.map(part => shape_of[part]) }
  })

  Shapes { graph: TypeGraph { nodes }, shape_of }
}

fn partition_by_head(graph: TypeGraph) -> Partition {
  var blocks = Map<Head, Size>(), block_of = List<Size>()
  for node in graph.nodes { block_of.push(blocks.get_or_insert(node.head, blocks.size)) }
  Partition.new(block_of, blocks.size)
}

// A node that has some other node as its part at this position.
data User { node: Size, position: Size }

fn users_of(graph: TypeGraph) -> List<List<User>> {
  var users = List.filled(graph.nodes.size, List<User>())
  for at, node in graph.nodes {
    for position, part in node.parts { users[part].push(User { node: at, position }) }
  }

  users
}

// Each block has one turn, in which it separates the nodes whose part at some position is in it
// from those whose part isn't. If a block splits after its turn, a turn for the new half settles
// the other half too. The new half is the smaller, so m edges take O(m log n) time.
fn refine(edit partition: Partition, users: [List<User>]) {
  var turn = 0
  while turn < partition.block_count() {
    // They're gathered first, since the block may split itself.
    var users_by_position = Map<Size, List<Size>>()
    for member in partition.members_of(turn) {
      for user in users[member] {
        users_by_position.get_or_insert(user.position, []).push(user.node)
      }
    }

    for _, nodes in users_by_position {
      for node in nodes { partition.mark(node) }
      partition.split_marked()
    }

    turn += 1
  }
}
