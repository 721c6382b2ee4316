import ./model
import ./plain/plans { Change, Service }
import ./random_plans { layered_plan, small_plan }
import ./window { Window }

fn expect_reach_matches_model(plan: plans.Plan) {
  packed = plan.packed()
  graph = Graph(packed)
  reach = Reach(packed, graph)
  for change in model.ids_below(plan.changes.size) {
    down = model.down(plan, [change])
    expect reach.down(change) == down.keys().sorted()
    expect model.ids_below(graph.size()).all(id => reach.takes_down(change, id) == down.has(id))
    expect reach.cut(change).sorted() == model.ids_below(graph.links.size).filter(id => {
      down.has(graph.links[id].provider) and not down.has(graph.links[id].service)
    })
  }
}

test "each change's reach matches the model" (seed: u64) {
  expect_reach_matches_model(small_plan(seed))
  expect_reach_matches_model(layered_plan(seed))
}

test "a matrix that's wider than one core's part is closed throughout" {
  size = u32(part_size + 40)
  var plan = plans.Plan { services: [], changes: [] }
  for id in 0..size {
    var service = Service { name: "s{id}", needs: [] }
    if id % 3 == 2 { service.needs.push([(id + 301) % size, (id + 302) % size]) }
    plan.services.push(service)
  }

  window = Window { start: 0, end: 1 }
  for id in 0..size by 51 {
    plan.changes.push(Change { name: "one{id}", window, stops: [id] })
    plan.changes.push(Change { name: "two{id}", window, stops: [id + 1, id] })
  }

  expect_reach_matches_model(plan)
}
