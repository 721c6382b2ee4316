import random

// A plain depth-first search, which uses no matrices.
fn search(graph: [List<u32>], start: u32) -> List<u32> {
  var seen = Set.of([start]), waiting: List<u32> = [start]
  while waiting.pop() is some(node) {
    for next in graph[node] {
      if seen.add(next) { waiting.push(next) }
    }
  }

  seen.keys().sorted()
}

fn matrix_of(rows: [List<u32>], width: Size) -> List<Bits> { rows.map(row => Bits.of(width, row)) }

fn expect_closure_matches_search(graph: [List<u32>]) {
  found = closure(matrix_of(graph, graph.size)).map(row => row.list())
  expect found == List.filled_by(graph.size, node => search(graph, u32(node)))
}

fn random_rows(edit rng: random.Rng, height: Size, width: Size, most: Size) -> List<List<u32>> {
  List.filled_by(height, _ => List.filled_by(rng.between(0, most), _ => u32(rng.below(width))))
}

test "the closure equals a search on every graph of up to three nodes" {
  for size in 0..=3 {
    nodes = List.filled_by(size, node => u32(node))
    for edges in 0..(1 << (size * size)) {
      expect_closure_matches_search(
        nodes.map(from => nodes.filter(to => ((edges >> (from * size + to)) & 1) == 1))
      )
    }
  }
}

test "the closure equals a search on random graphs" (seed: u64) {
  var rng = random.new(seed)
  size = rng.between(1, 90)
  most = rng.between(1, 5)
  expect_closure_matches_search(random_rows(edit rng, size, size, most))
}

// These are deep and thin, so they're closed by squaring. The sizes straddle a word and a block.
test "the closure equals a search on long chains and rings" {
  set_time_limit(120s)
  size = each(63, 64, 65, 513)
  is_ring = each(false, true)
  var graph: List<List<u32>> = List.filled_by(size, node => [u32((node + 1) % size)].list())
  if not is_ring { graph[size - 1].clear() }
  expect_closure_matches_search(graph)
}

test "a product with a transpose says which rows intersect" (seed: u64) {
  var rng = random.new(seed)
  left = random_rows(edit rng, 9, 70, 8)
  right = random_rows(edit rng, 13, 70, 8)
  meets = product(matrix_of(left, 70), transposed(matrix_of(right, 70), 70), right.size)
  for i, row in left {
    for j, other in right { expect meets[i].has(j) == row.any(n => other.has(n)) }
  }
}
