// Drives a session a step at a time. Whole sessions are tested in simulation/.
import random
import tasks
import ./catalog { piece_size }
import ./catalogs { derived, file_checksum, piece_checksum, source, wrong_checksum }
import ./messages
import ./planner
import ./schedule { arrange, finish_time }

// Makes a new plan, and returns the orders that follow.
fn Session.plan_and_order(edit self, catalog: Catalog) -> List<Order> {
  outlook = @outlook(catalog, Clock.monotonic())
  _ = @follow(catalog, outlook, planner.choose(outlook.problem), Clock.monotonic())
  var orders = List<Order>()
  while @next_order(catalog) is some(order) { orders.push(order) }

  orders
}

test "an input that's given up while it's being built is canceled, and never accepted" {
  // The input takes 59 s to download, and 100 s to build until the speed changes.
  catalog =
    Catalog.new([derived(0, 9 * piece_size, 100_000, []), derived(1, 90 * piece_size, 1, [0])])
  request = Request { link_speed: 10_000, build_speed: 100, wanted: Set.of([1]) }
  var session = Session.new(catalog, request)
  (first, second) = (Piece { file: 0, index: 0 }, Piece { file: 0, index: 1 })
  for attempt in 1..=5 {
    expect session.plan_and_order(catalog) == [:send(first), :send(second)]
    if attempt == 5 { break }
    for piece in [first, second] { _ = session.receive(catalog, :got(piece, wrong_checksum)) }
  }

  _ = session.receive(catalog, :speed(1000))
  expect session.plan_and_order(catalog) == [:build(0)]
  expect session.receive(catalog, :got(first, wrong_checksum)) == :cancel(0)
  expect session.receive(catalog, :built(0, file_checksum(0), 10s)) is none
  expect session.receive(catalog, :got(second, piece_checksum(0, 1))) is none
  expect session.plan_and_order(catalog)
    == [:send(Piece { file: 1, index: 0 }), :send(Piece { file: 1, index: 1 })]
}

test "builds that were running when cores were taken back are planned to run on" {
  catalog = Catalog.new(List.filled_by(5, id => derived(id, 30_000_000, 10_000, [])))
  wanted: Set<FileId> = Set.of([0, 1, 2, 3, 4])
  request = Request { link_speed: 1_000_000, build_speed: 100, core_count: 4, wanted }
  var session = Session.new(catalog, request)
  _ = session.plan_and_order(catalog)
  began = Clock.monotonic()
  _ = session.begin_waiting(began)

  // The fifth waits for all four. In their first second, three of those may not have started.
  (heard_after, time, build_count) = each((1s, 19s, 5), (999ms, 39_001ms, 4))
  _ = session.receive(catalog, :cores(1))
  expect session.is_plan_due(began + heard_after)
  plan = planner.choose(session.outlook(catalog, began + heard_after).problem)
  expect plan.time == time.micros() and plan.schedule.builds.size == build_count
}

test "a plan that cancels several late builds halves the speed once" {
  catalog = Catalog.new(List.filled_by(4, id => derived(id, 1_000_000, 1000, [])))
  wanted: Set<FileId> = Set.of([0, 1, 2, 3])
  request = Request { link_speed: 1_000_000, build_speed: 100, core_count: 4, wanted }
  var session = Session.new(catalog, request)
  expect session.plan_and_order(catalog).count(order => order is :build(_)) >= 3
  _ = session.begin_waiting(Clock.monotonic())
  _ = tasks.sleep(10s)
  expect session.is_plan_due(Clock.monotonic())
  _ = session.plan_and_order(catalog)
  expect session.processor.is_idle() and session.processor.speed() == 50

  // A new number of cores doesn't undo that.
  _ = session.receive(catalog, :cores(2))
  expect session.processor.speed() == 50
}

// Sizes and works come in whole seconds, so that there are many ties.
fn round_catalog(edit rng: random.Rng, count: Size) -> Catalog {
  Catalog.new(List.filled_by(count, id => {
    size = 1_000_000 * (1 + rng.below(4))
    if id < 2 { return source(id, size / 2) }
    inputs: List<FileId> = List.filled_by(rng.below(2), _ => rng.below(id))
    derived(id, size, 1000 * (1 + rng.below(3)), inputs)
  }))
}

test "asking for a file only cancels a build for a plan that's quicker than carrying on" {
  (core_count, file_count) = each((1, 8), (1, 30), (3, 30))
  var cancel_count = 0
  for seed in 0..200 {
    var rng = random.new(u64(seed))
    catalog = round_catalog(edit rng, file_count)
    wanted: List<FileId> = List.filled_by(file_count / 2, _ => rng.below(file_count))
    request = Request {
      link_speed: 1_000_000,
      build_speed: 100,
      core_count,
      wanted: Set.of(wanted),
    }

    var session = Session.new(catalog, request)
    _ = session.plan_and_order(catalog)
    earlier_builds = copy session.processor.backlog.planned
    _ = session.receive(catalog, :want(rng.below(file_count)))
    if not session.is_plan_due(Clock.monotonic()) { continue }

    outlook = session.outlook(catalog, Clock.monotonic())
    plan = planner.choose(outlook.problem)
    if session.follow(catalog, outlook, plan, Clock.monotonic()).size == 1 { continue }
    cancel_count += 1
    carrying_on = arrange(outlook.problem, outlook.files.map(id => earlier_builds.has(id)))
    expect finish_time(outlook.problem, carrying_on) is some(time) and plan.time < time
  }

  expect cancel_count > 0
}

test "a tie with downloading everything only spares a build in the plan that follows a want" {
  catalog = Catalog.new([derived(0, 4_000_000, 2000, []), source(1, 0)])
  request = Request { link_speed: 1_000_000, build_speed: 100, wanted: Set.of([0]) }
  var session = Session.new(catalog, request)
  expect session.plan_and_order(catalog) == [:build(0)]

  _ = session.receive(catalog, :link(2_000_000))
  if each(false, true) {
    _ = session.receive(catalog, :want(1))
    expect session.plan_and_order(catalog) == [:send(Piece { file: 1, index: 0 })]
    expect session.inventory.stage(0) is :building
  }

  _ = session.plan_and_order(catalog)
  expect session.inventory.stage(0) is :download_only
}

test "orders that go ahead of a piece leave time to answer it, even if the first build hangs" {
  inputs = List<FileId>.filled(each(1, 10, 500), 0)
  catalog = Catalog.new(List.filled_by(20_001, id => {
    if id == 0 {
      source(0, 1)
    } else {
      derived(id, 1000, if id > 5000 { 1 } else { 100 }, inputs)
    }
  }))

  var request = Request { link_speed: 10_000, build_speed: 100, core_count: each(1, 8) }
  request.held[0] = file_checksum(0)
  for id in 1..catalog.files.size { request.wanted.add(id) }

  var session = Session.new(catalog, request), size = 0
  orders = session.plan_and_order(catalog)
  for order in orders {
    if order is :build(id) { size += messages.build_line(catalog, id).size }
  }

  expect orders.first() is some(:build(_)) and orders.last() is some(:send(_))
  expect size < 31 * 10_000
}
