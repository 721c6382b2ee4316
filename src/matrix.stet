// Boolean matrices, as lists of rows.
import parallel
import ./bits { Bits }

// `width` is the number of columns in `right`.
pub fn product(left: [Bits], right: [Bits], width: Size) -> List<Bits> {
  parallel.map(left, picks => {
    var row = Bits(width)
    row.add_product(picks, right)
    row
  })
}

pub fn transposed(rows: [Bits], width: Size) -> List<Bits> {
  var columns = List.filled(width, Bits(rows.size))
  for at, row in rows {
    for column in row.list() { columns[column].add(at) }
  }

  columns
}

// Returns, for each node of a graph, itself and every node that it has a path to.
pub fn closure(edges: [Bits]) -> List<Bits> {
  size = edges.size
  edge_count = count(edges)

  // `near` has the pairs whose shortest path is under `distance`, and `frontier` those whose
  // shortest path is just that long. No pair is in the frontier twice, so cycles can't prolong it.
  var distance = 0
  var near = parallel.filled_by(size, _ => Bits(size))
  var frontier = parallel.filled_by(size, node => Bits.of(size, [u32(node)]))
  var next = parallel.filled_by(size, _ => Bits(size))
  loop {
    frontier_count = count(frontier)
    if frontier_count == 0 { return near }

    // A product costs one row for each bit on its left. Squaring doubles the distance with two
    // products, which pays only if that's cheaper than getting as far by single edges.
    if 2 * frontier_count < distance * edge_count {
      multiply_into(edit next, frontier, near)
      add_into(edit near, next)
      multiply_into(edit next, frontier, frontier)
      distance *= 2
    } else {
      add_into(edit near, frontier)
      multiply_into(edit next, edges, frontier)
      distance += 1
    }

    next.parallel_each((node, edit row) => row.remove_all(near[node]))
    swap(edit frontier, edit next)
  }
}

fn multiply_into(edit target: [Bits], left: [Bits], right: [Bits]) {
  target.parallel_each((at, edit row) => {
    row.clear()
    row.add_product(left[at], right)
  })
}

fn add_into(edit target: [Bits], other: [Bits]) {
  target.parallel_each((at, edit row) => row.add_all(other[at]))
}

fn count(rows: [Bits]) -> Int { parallel.map(rows, row => row.count()).sum() }
