import random
import ./catalog { FileId }
import ./catalogs { derived, source }
import ./schedule { CoreCount }

// What a session does after each plan.
type Progress = first_order | all_builds

data Tally { buildable_counts: List<Size> = [], build_count: Size = 0 }

// Wants every file, and plans twice in no more memory than the listener sets aside for a
// connection.
fn plan_twice(catalog: Catalog, request: Request, progress: Progress) -> Tally {
  tasks.isolated(limits: tasks.Limits { memory: options(catalog).memory_per_connection }, () => {
    wanted: List<FileId> = List.filled_by(catalog.files.size, id => id)
    var session = Session.new(catalog, Request { ..request, wanted: Set.of(wanted) })
    var tally = Tally {}
    for _ in 0..2 {
      outlook = session.outlook(catalog, Clock.monotonic())
      tally.buildable_counts.push(outlook.problem.items.count(item => item.build_time is not none))
      _ = session.follow(catalog, outlook, planner.choose(outlook.problem), Clock.monotonic())
      match progress {
        :first_order => _ = session.next_order(catalog)
        :all_builds => {
          while session.next_order(catalog) is some(:build(_)) { tally.build_count += 1 }

          _ = session.begin_waiting(Clock.monotonic())
        }
      }
    }

    tally
  })
}

// Plans for files with random inputs. If they're layered, the second half of the derived files is
// built from the first.
fn plan_drawn_catalog(
  source_count: Size,
  derived_count: Size,
  inputs_each: Size,
  core_count: CoreCount = 1,
  is_layered: Bool = false,
) {
  var rng = random.new(1)
  catalog = Catalog.new(List.filled_by(source_count + derived_count, id => {
    if id < source_count { return source(id, 100) }
    half = derived_count / 2
    inputs: List<FileId> = List.filled_by(inputs_each, _ => {
      if is_layered and id >= source_count + half {
        source_count + rng.below(half)
      } else {
        rng.below(source_count)
      }
    })

    derived(id, 50_000 + rng.below(10_000), 1 + rng.below(10_000), inputs)
  }))

  // The second plan is made while the first one's builds are waiting for their inputs.
  request = Request { link_speed: 10_000, build_speed: 100, core_count }
  tally = plan_twice(catalog, request, :first_order)
  expect tally.buildable_counts == [derived_count, derived_count]
}

test "a plan for recipes with many inputs fits in a connection's memory" {
  plan_drawn_catalog(300, 300, 300)
}

test "a plan for any shape of catalog fits in a connection's memory" {
  (source_count, derived_count) = each((1, 200), (200, 1), (100, 100), (2100, 2100), (1, 8200))
  plan_drawn_catalog(source_count, derived_count, each(0, 8200, 33_000, 70_000) / derived_count)
}

test "a plan for several cores fits in a connection's memory" {
  (source_count, derived_count, inputs_each) =
    each((300, 300, 440), (2100, 2100, 32), (1, 8200, 1), (1, 8200, 8))
  plan_drawn_catalog(source_count, derived_count, inputs_each, each(4, 256), each(false, true))
}

test "a large plan whose lists have just doubled in size fits in a connection's memory" {
  plan_drawn_catalog(1, 66_000, 1, 256)
}

test "a new plan fits in a connection's memory while 4,096 builds are ordered" {
  catalog = Catalog.new(List.filled_by(4200, id => derived(id, 50_000, 1 + id % 50, [])))
  request = Request { link_speed: 10_000, build_speed: 100, core_count: 256 }
  expect plan_twice(catalog, request, :all_builds).build_count == 4096
}

test "a new plan fits in a connection's memory while nearly every build is ordered" {
  (count, core_count) = each((8300, 1), (33_000, 256))
  catalog = Catalog.new(List.filled_by(count, id => {
    if id == 0 { source(0, 1_000_000) } else { derived(id, 50_000, 1 + id % 2, []) }
  }))

  request = Request { link_speed: 30_000, build_speed: 400, core_count }
  expect plan_twice(catalog, request, :all_builds).build_count > count - 10
}
