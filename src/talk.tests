import random
import ./catalog { FileId }
import ./catalogs { derived, source }
import ./schedule { CoreCount }

// Plans for all of these files, in no more memory than the listener sets aside for a connection. If
// they're layered, the second half of the derived files is built from the first.
fn plan_within_allowance(
  source_count: Size,
  derived_count: Size,
  inputs_each: Size,
  core_count: CoreCount = 1,
  is_layered: Bool = false,
) {
  var rng = random.new(1)
  catalog = Catalog.new(List.filled_by(source_count + derived_count, id => {
    if id < source_count { return source(id, 100) }
    half = derived_count / 2
    inputs: List<FileId> = List.filled_by(inputs_each, _ => {
      if is_layered and id >= source_count + half {
        source_count + rng.below(half)
      } else {
        rng.below(source_count)
      }
    })

    derived(id, 50_000 + rng.below(10_000), 1 + rng.below(10_000), inputs)
  }))

  tasks.isolated(limits: tasks.Limits { memory: options(catalog).memory_per_connection }, () => {
    wanted: List<FileId> = List.filled_by(catalog.files.size, id => id)
    request = Request { link_speed: 10_000, build_speed: 100, core_count, wanted: Set.of(wanted) }
    var session = Session.new(catalog, request)

    // The second plan is made while the first one's builds are waiting for their inputs.
    for _ in 0..2 {
      outlook = session.outlook(catalog, Clock.monotonic())
      expect outlook.problem.items.count(item => item.build_time is not none) == derived_count
      _ = session.follow(catalog, outlook, planner.choose(outlook.problem), Clock.monotonic())
      _ = session.next_order(catalog)
    }
  })
}

test "a plan for recipes with many inputs fits in a connection's memory" {
  plan_within_allowance(300, 300, 300)
}

test "so does a plan for any other shape of catalog" {
  (source_count, derived_count) = each((1, 200), (200, 1), (100, 100), (2100, 2100), (1, 8200))
  plan_within_allowance(source_count, derived_count, each(0, 8200, 33_000, 70_000) / derived_count)
}

test "so does a plan for several cores" {
  (source_count, derived_count, inputs_each) =
    each((300, 300, 440), (2100, 2100, 32), (1, 8200, 1), (1, 8200, 8))
  plan_within_allowance(source_count, derived_count, inputs_each, each(4, 256), each(false, true))
}

test "even where lists have just doubled in size, in a large catalog" {
  plan_within_allowance(1, 66_000, 1, 256)
}

test "and a new plan while the most builds are ordered" {
  catalog = Catalog.new(List.filled_by(4200, id => derived(id, 50_000, 1 + id % 50, [])))
  tasks.isolated(limits: tasks.Limits { memory: options(catalog).memory_per_connection }, () => {
    wanted: List<FileId> = List.filled_by(catalog.files.size, id => id)
    request = Request {
      link_speed: 10_000,
      build_speed: 100,
      core_count: 256,
      wanted: Set.of(wanted),
    }

    var session = Session.new(catalog, request), build_count = 0
    for _ in 0..2 {
      outlook = session.outlook(catalog, Clock.monotonic())
      _ = session.follow(catalog, outlook, planner.choose(outlook.problem), Clock.monotonic())
      while session.next_order(catalog) is some(:build(_)) { build_count += 1 }

      _ = session.begin_waiting(Clock.monotonic())
    }

    expect build_count == 4096
  })
}

test "or while nearly all of them are, to outlast the pieces" {
  (count, core_count) = each((8300, 1), (33_000, 256))
  catalog = Catalog.new(List.filled_by(count, id => {
    if id == 0 { source(0, 1_000_000) } else { derived(id, 50_000, 1 + id % 2, []) }
  }))

  tasks.isolated(limits: tasks.Limits { memory: options(catalog).memory_per_connection }, () => {
    wanted: List<FileId> = List.filled_by(count, id => id)
    request = Request { link_speed: 30_000, build_speed: 400, core_count, wanted: Set.of(wanted) }
    var session = Session.new(catalog, request), build_count = 0
    for _ in 0..2 {
      outlook = session.outlook(catalog, Clock.monotonic())
      _ = session.follow(catalog, outlook, planner.choose(outlook.problem), Clock.monotonic())
      while session.next_order(catalog) is some(:build(_)) { build_count += 1 }

      _ = session.begin_waiting(Clock.monotonic())
    }

    expect build_count > count - 10
  })
}
