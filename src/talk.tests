import random
import ./catalog { FileId }
import ./catalogs { derived, source }

// Plans for all of these files, in no more memory than the listener sets aside for a connection.
fn plan_within_allowance(source_count: Size, derived_count: Size, inputs_each: Size) {
  var rng = random.new(1)
  catalog = Catalog.new(List.filled_by(source_count + derived_count, id => {
    if id < source_count { return source(id, 100) }
    inputs: List<FileId> = List.filled_by(inputs_each, _ => rng.below(source_count))
    derived(id, 50_000 + rng.below(10_000), 1 + rng.below(10_000), inputs)
  }))

  tasks.isolated(limits: tasks.Limits { memory: options(catalog).memory_per_connection }, () => {
    wanted: List<FileId> = List.filled_by(catalog.files.size, id => id)
    request = Request { link_speed: 10_000, build_speed: 100, wanted: Set.of(wanted) }
    var session = Session.new(catalog, request)
    outlook = session.outlook(catalog, Clock.monotonic())
    expect outlook.problem.items.count(item => item.build_time is not none) == derived_count
    _ = session.follow(catalog, outlook, planner.choose(outlook.problem), Clock.monotonic())
  })
}

test "a plan for recipes with many inputs fits in a connection's memory" {
  plan_within_allowance(300, 300, 300)
}

test "so does a plan for any other shape of catalog" {
  (source_count, derived_count) = each((1, 200), (200, 1), (100, 100), (2100, 2100), (1, 8200))
  plan_within_allowance(source_count, derived_count, each(0, 8200, 33_000, 70_000) / derived_count)
}
