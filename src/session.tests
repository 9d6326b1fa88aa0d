// Runs whole sessions against a simulated workstation. It keeps its own record of which files are
// good, and checks every order against that.
import random
import ./catalog { File, piece_size }
import ./catalogs { derived, file_checksum, piece_checksum, source, wrong_checksum }
import ./planner

type Fault = none_at_all | slow(factor: u8) | hangs | wrong | crashes | damaged_once

// Something that the server has sent.
type Message = order(Order) | notice(Notice)

data RunningBuild { file: FileId, ends_at: MonotonicTime, took: Duration }

type Workstation {
  link_speed: LinkSpeed,  // the real speeds, which may not be the reported ones
  build_speed: Int,
  faults: List<Fault>,
  good: Set<FileId>,
  now: MonotonicTime,
  wire: Deque<(MonotonicTime, Message)> = Deque(),  // each with the time that it arrives
  link_free_at: MonotonicTime,
  queue: Deque<FileId> = Deque(),
  running: RunningBuild? = none,
  ordered: Set<FileId> = Set(),
  built_right: Set<FileId> = Set(),
  intact_pieces: Set<Piece> = Set(),
  estimates: List<Duration> = [],
  is_done: Bool = false,
}

const latency = 5ms

fn Workstation.transmit(edit self, message: Message, size: Size) {
  @link_free_at = max(@link_free_at, @now) + 1s * size / @link_speed
  @wire.push_back((@link_free_at + latency, message))
}

fn Workstation.take_notice(edit self, catalog: Catalog, notice: Notice) {
  match notice {
    :plan(time, download_only_time, _, _) => {
      expect time <= download_only_time
      @estimates.push(time * 1us)
    }
    :complete(id) => {
      for index in 0..catalog.files[id].piece_checksums.size {
        expect @intact_pieces.has(Piece { file: id, index })
      }

      expect @good.add(id)
    }
    :accept(id) => expect @built_right.has(id) and @good.add(id)
    :reject(id) => expect not @built_right.has(id)
    :cancel(id) => {
      @queue.retain(queued => queued != id)
      if @running?.file == id { @running = none }
    }
  }
}

fn Workstation.take_order(edit self, catalog: Catalog, order: Order) -> Report? {
  match order {
    :build(id) => {
      expect catalog.recipe(id).inputs.all(input => @good.has(input))
      expect not @good.has(id) and @ordered.add(id)
      @queue.push_back(id)
    }
    :send(piece) => {
      expect not @good.has(piece.file)
      if @faults[piece.file] is :damaged_once {
        @faults[piece.file] = :none_at_all
        return :got(piece, wrong_checksum)
      }

      @intact_pieces.add(piece)
      return :got(piece, piece_checksum(piece.file, piece.index))
    }
    :done => @is_done = true
  }

  none
}

fn Workstation.start_next_build(edit self, catalog: Catalog) {
  if @running is not none { return }
  file = @queue.pop_front() else return
  usual = 100ms * catalog.recipe(file).work / @build_speed
  took = match @faults[file] {
    :slow(factor) => usual * Int(factor)
    :hangs => 24h * 3650
    else => usual
  }

  @running = RunningBuild { file, ends_at: @now + took, took }
}

fn Workstation.finish_build(edit self, build: RunningBuild) -> Report {
  @running = none
  match @faults[build.file] {
    :crashes => :failed(build.file)
    :wrong => :built(build.file, wrong_checksum, build.took)
    else => {
      @built_right.add(build.file)
      :built(build.file, file_checksum(build.file), build.took)
    }
  }
}

// Moves on to the next thing that happens, or to the time that the server wakes.
fn Workstation.step(edit self, catalog: Catalog, wake_at: MonotonicTime) -> Report? {
  @start_next_build(catalog)
  arrives_at = @wire.first()?.0 else MonotonicTime.distant_future()
  ends_at = @running?.ends_at else MonotonicTime.distant_future()
  next_at = min(wake_at, min(arrives_at, ends_at))
  expect next_at - @now < 24h * 365  // Otherwise the session is stuck.
  @now = max(@now, next_at)

  if @running is some(build) and ends_at <= @now { return @finish_build(build) }
  if arrives_at > @now { return none }
  match (try @wire.pop_front()).1 {
    :order(order) => @take_order(catalog, order)
    :notice(notice) => {
      @take_notice(catalog, notice)
      none
    }
  }
}

data Outcome { took: Duration, first_estimate: Duration, plan_count: Size, built: Set<FileId> }

// The workstation says that its link is 1 MB/s, and that it's as fast as the reference machine.
fn sync(
  take files: List<File>,
  wanted: [FileId],
  take faults: List<Fault>,
  held: [FileId] = [],
  link_speed: LinkSpeed = 1_000_000,
  build_speed: Int = 100,
  planning_time: Duration = 0s,
) -> Outcome {
  catalog = Catalog.new(files)
  var session = Session.new(catalog, Request {
    link_speed: 1_000_000,
    build_speed: 100,
    held: Map.of(held, id => (id, file_checksum(id))),
    wanted: Set.of(wanted),
  })

  began = Clock.monotonic()
  var station = Workstation {
    link_speed,
    build_speed,
    faults,
    good: Set.of(held),
    now: began,
    link_free_at: began,
  }

  var has_ended = false
  while not station.is_done {
    if not has_ended and session.is_plan_due(station.now) {
      outlook = session.outlook(catalog, station.now)
      station.now += planning_time
      for notice in session.follow(catalog, outlook, planner.choose(outlook.problem), station.now) {
        station.transmit(:notice(notice), 0)
      }
    }

    while not has_ended and session.next_order(catalog) is some(order) {
      station.transmit(:order(order), if order is :send(piece) { piece.size(catalog) } else { 0 })
      has_ended = order is :done
    }

    wake_at = if has_ended {
      MonotonicTime.distant_future()
    } else {
      session.begin_waiting(station.now)
    }

    report = station.step(catalog, wake_at) else continue
    if session.receive(catalog, report) is some(notice) { station.transmit(:notice(notice), 0) }
  }

  expect wanted.all(id => station.good.has(id)) and station.running is none
  Outcome {
    took: station.now - began,
    first_estimate: station.estimates[0],
    plan_count: station.estimates.size,
    built: station.built_right,
  }
}

data Sketch {
  kilobytes: u8,
  work: u8?,
  inputs: List<u8>,
  fault: Fault,
  is_wanted: Bool,
  is_held: Bool,
}

test "whatever goes wrong, every wanted file arrives and no build has a bad input" (
  sketches: List<Sketch>,
  link_speed: LinkSpeed,
  slowness: u8,
  planning_ms: u8,
) {
  var files = List<File>(), wanted = List<FileId>(), held = List<FileId>()
  for id, sketch in sketches {
    size = Int(sketch.kilobytes) * 4096
    inputs: List<FileId> = if id == 0 { [] } else { sketch.inputs.map(n => Int(n) % id) }
    files.push(match sketch.work {
      some(work) => derived(id, size, 1 + Int(work), inputs)
      none => source(id, size)
    })

    if sketch.is_wanted { wanted.push(id) }
    if sketch.is_held { held.push(id) }
  }

  faults = sketches.map(sketch => sketch.fault)
  _ = sync(files, wanted, faults, held, link_speed, 256 - Int(slowness), Int(planning_ms) * 1ms)
}

test "the same, in busy sessions with deep recipes" {
  var rng = random.new(u64(each(0..40)))
  files = List.filled_by(30, id => {
    size = rng.below(30 * piece_size)
    if id < 4 { return source(id, size / 10) }
    inputs: List<FileId> = List.filled_by(1 + rng.below(2), _ => rng.below(id))
    derived(id, size, 1 + rng.below(1000), inputs)
  })

  kinds: List<Fault> = [:slow(9), :hangs, :wrong, :crashes, :damaged_once]
  faults = List.filled_by(30, _ => kinds.get(rng.below(10)) else :none_at_all)
  _ = sync(files, List.filled_by(15, at => 15 + at), faults, planning_time: 1ms * rng.below(50))
}

// Ten models of 100 KB, and 100 shapes that each take a second to download or to build.
fn sync_shapes(fault: Fault, link_speed: LinkSpeed = 1_000_000, build_speed: Int = 100) -> Outcome {
  files = List.filled_by(110, id => {
    if id < 10 { source(id, 100_000) } else { derived(id, 1_000_000, 1000, [id % 10]) }
  })

  wanted: List<FileId> = List.filled_by(100, at => 10 + at)
  sync(files, wanted, List.filled(110, fault), [], link_speed, build_speed)
}

test "with no surprises, one plan is enough, and its estimate comes true" {
  outcome = sync_shapes(:none_at_all)
  expect outcome.plan_count == 1 and outcome.built.size == 50
  expect outcome.first_estimate == 50500ms and (outcome.took - 50500ms).abs() < 100ms
}

test "the work is shared out again if builds are slower or faster than was said" {
  // At best, 100 shapes take 80 s at 1.25 a second, and 25 s at 4 a second, besides the models.
  (build_speed, limit) = each((25, 84s), (300, 27s))
  expect sync_shapes(:none_at_all, build_speed: build_speed).took < limit
}

test "a tool that always goes wrong costs little more than downloading" {
  outcome = sync_shapes(each(Fault.wrong, Fault.crashes, Fault.hangs))
  expect outcome.built.is_empty() and outcome.took < 103s
}

test "a link that's slower than was said doesn't make builds look late" {
  outcome = sync_shapes(:none_at_all, link_speed: 50_000)
  expect outcome.plan_count == 1 and outcome.built.size == 50
}
