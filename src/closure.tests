import random
import ./model
import ./plain/plans
import ./rows

// A plain depth-first search, which uses no matrices.
fn search(graph: [List<u32>], start: u32) -> List<u32> {
  var seen = Set.of([start]), waiting: List<u32> = [start]
  while waiting.pop() is some(node) {
    for next in graph[node] {
      if seen.add(next) { waiting.push(next) }
    }
  }

  seen.keys().sorted()
}

// Each edge leads from a service to a dependent.
fn expect_closure_matches_search(graph: [List<u32>]) {
  var plan = plans.Plan {
    services: graph.map(_ => plans.Service { name: "s", needs: [] }),
    changes: [],
  }

  for provider, dependents in graph {
    for dependent in dependents { plan.services[dependent].needs.push([u32(provider)]) }
  }

  closure = close(plan.packed())
  nodes = model.ids_below(graph.size)
  for starts in nodes.chunks(rows.lanes) {
    var strip = List.filled(graph.size, rows.empty_row)
    for lane, start in starts { strip[start].add(lane) }
    closure.multiply(edit strip)
    for lane, start in starts {
      expect nodes.filter(node => strip[node].has(lane)) == search(graph, start)
    }
  }
}

fn random_rows(edit rng: random.Rng, height: Size, width: Size, most: Size) -> List<List<u32>> {
  List.filled_by(height, _ => List.filled_by(rng.between(0, most), _ => u32(rng.below(width))))
}

test "the closure equals a search on every graph of up to three nodes" {
  for size in 0..=3 {
    nodes = List.filled_by(size, node => u32(node))
    for edges in 0..(1 << (size * size)) {
      expect_closure_matches_search(
        nodes.map(from => nodes.filter(to => ((edges >> (from * size + to)) & 1) == 1))
      )
    }
  }
}

test "the closure equals a search on random graphs" (seed: u64) {
  var rng = random.new(seed)
  size = rng.between(1, 90)
  most = rng.between(1, 5)
  expect_closure_matches_search(random_rows(edit rng, size, size, most))
}

// The sizes straddle a word and a strip.
test "the closure equals a search on long chains and rings" {
  set_time_limit(120s)
  size = each(63, 64, 65, 513)
  is_ring = each(false, true)
  var graph: List<List<u32>> = List.filled_by(size, node => [u32((node + 1) % size)].list())
  if not is_ring { graph[size - 1].clear() }
  expect_closure_matches_search(graph)
}
