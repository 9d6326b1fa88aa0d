// Runs whole sessions against a simulated workstation. It keeps the checksum of everything on its
// disk, and checks every order and notice against that.
import random
import ./catalog { File, piece_size }
import ./catalogs { derived, file_checksum, piece_checksum, source, wrong_checksum }
import ./planner

type Fault = none_at_all | slow(factor: u8) | hangs | wrong | crashes

// A fifth time would end the session.
type DamageCount = Int where 0 <= it <= 4

data Drive {
  placed: Map<FileId, Checksum> = Map(),   // files in their real places
  pieces: Map<Piece, Checksum> = Map(),    // unfinished downloads
  outputs: Map<FileId, Checksum> = Map(),  // builds that haven't been accepted or rejected
}

fn Drive.is_good(self, id: FileId) -> Bool { @placed.get(id) == file_checksum(id) }

fn Drive.is_intact(self, piece: Piece) -> Bool {
  @pieces.get(piece) == piece_checksum(piece.file, piece.index)
}

// The workstation says that its link is 1 MB/s, and that it's as fast as the reference machine.
data Conditions {
  faults: List<Fault>,
  damage: Map<Piece, Size> = Map(),   // how many times each piece arrives damaged
  link_speed: LinkSpeed = 1_000_000,  // the real speeds
  build_speed: Int = 100,
  planning_time: Duration = 0s,
  report_delay: Duration = 0s,
}

// Something that the server has sent.
type Message = order(Order) | notice(Notice)

data RunningBuild { file: FileId, ends_at: MonotonicTime, took: Duration }

type Workstation {
  conditions: Conditions,
  disk: Drive,
  now: MonotonicTime,
  wire: Deque<(MonotonicTime, Message)> = Deque(),  // each with the time that it arrives
  reports: Deque<(MonotonicTime, Report)> = Deque(),
  link_free_at: MonotonicTime,
  queue: Deque<FileId> = Deque(),
  running: RunningBuild? = none,
  ordered: Set<FileId> = Set(),
  accepted: Set<FileId> = Set(),
  estimates: List<Duration> = [],
  is_done: Bool = false,
}

const latency = 5ms

fn Workstation.transmit(edit self, message: Message, size: Size) {
  @link_free_at = max(@link_free_at, @now) + 1s * size / @conditions.link_speed
  @wire.push_back((@link_free_at + latency, message))
}

fn Workstation.report(edit self, report: Report) {
  @reports.push_back((@now + @conditions.report_delay, report))
}

fn Workstation.take_notice(edit self, catalog: Catalog, notice: Notice) {
  match notice {
    :plan(time, download_only_time, _, _) => {
      expect time <= download_only_time
      @estimates.push(time * 1us)
    }
    :complete(id) => {
      for index in 0..catalog.files[id].piece_checksums.size {
        expect @disk.is_intact(Piece { file: id, index })
        @disk.pieces.swap_remove(Piece { file: id, index })
      }

      expect not @disk.is_good(id)
      @disk.placed[id] = file_checksum(id)
    }
    :accept(id) => {
      expect @disk.outputs.swap_remove(id) == file_checksum(id) and not @disk.is_good(id)
      @disk.placed[id] = file_checksum(id)
      @accepted.add(id)
    }
    :reject(id) => expect @ordered.has(id) and @disk.outputs.swap_remove(id) != file_checksum(id)
    :cancel(id) => {
      expect @ordered.has(id) and not @disk.is_good(id)
      @queue.retain(queued => queued != id)
      if @running?.file == id { @running = none }
      @disk.outputs.swap_remove(id)
    }
  }
}

fn Workstation.take_order(edit self, catalog: Catalog, order: Order) {
  match order {
    :build(id) => {
      expect catalog.recipe(id).inputs.all(input => @disk.is_good(input))
      expect not @disk.is_good(id) and @ordered.add(id)
      @queue.push_back(id)
    }
    :send(piece) => @save_piece(piece)
    :done => @is_done = true
  }
}

// A damaged copy overwrites an intact one, as it would on a real disk.
fn Workstation.save_piece(edit self, piece: Piece) {
  expect not @disk.is_good(piece.file)
  var checksum = piece_checksum(piece.file, piece.index)
  if @conditions.damage.get(piece) is some(count) and count > 0 {
    @conditions.damage[piece] = count - 1
    checksum = wrong_checksum
  }

  @disk.pieces[piece] = checksum
  @report(:got(piece, checksum))
}

fn Workstation.start_next_build(edit self, catalog: Catalog) {
  if @running is not none { return }
  file = @queue.pop_front() else return
  usual = 100ms * catalog.recipe(file).work / @conditions.build_speed
  took = match @conditions.faults[file] {
    :slow(factor) => usual * Int(factor)
    :hangs => 24h * 3650
    else => usual
  }

  @running = RunningBuild { file, ends_at: @now + took, took }
}

fn Workstation.finish_build(edit self, build: RunningBuild) {
  @running = none
  fault = @conditions.faults[build.file]
  if fault is :crashes { return @report(:failed(build.file)) }
  checksum = if fault is :wrong { wrong_checksum } else { file_checksum(build.file) }
  @disk.outputs[build.file] = checksum
  @report(:built(build.file, checksum, build.took))
}

// Moves on to the next thing that happens, or to the time that the server wakes.
fn Workstation.step(edit self, catalog: Catalog, wake_at: MonotonicTime) {
  @start_next_build(catalog)
  arrives_at = @wire.first()?.0 else MonotonicTime.distant_future()
  ends_at = @running?.ends_at else MonotonicTime.distant_future()
  heard_at = @reports.first()?.0 else MonotonicTime.distant_future()
  next_at = min(min(wake_at, heard_at), min(arrives_at, ends_at))
  expect next_at - @now < 24h * 365  // Otherwise the session is stuck.
  @now = max(@now, next_at)

  if @running is some(build) and ends_at <= @now { return @finish_build(build) }
  if arrives_at > @now { return }
  match (@wire.pop_front() else return).1 {
    :order(order) => @take_order(catalog, order)
    :notice(notice) => @take_notice(catalog, notice)
  }
}

// Returns a report that has reached the server.
fn Workstation.next_report(edit self) -> Report? {
  if (try @reports.first()).0 > @now { return none }
  @reports.pop_front()?.1
}

// Plays the server's part, as talk does, until the workstation hears that it's done.
fn Workstation.connect(edit self, catalog: Catalog, wanted: [FileId]) {
  var session = Session.new(catalog, Request {
    link_speed: 1_000_000,
    build_speed: 100,
    held: @disk.placed,
    wanted: Set.of(wanted),
  })

  var has_ended = false
  while not @is_done {
    if not has_ended and session.is_plan_due(@now) {
      outlook = session.outlook(catalog, @now)
      @now += @conditions.planning_time
      for notice in session.follow(catalog, outlook, planner.choose(outlook.problem), @now) {
        @transmit(:notice(notice), 0)
      }
    }

    while not has_ended and session.next_order(catalog) is some(order) {
      @transmit(:order(order), if order is :send(piece) { piece.size(catalog) } else { 0 })
      has_ended = order is :done
    }

    wake_at = if has_ended { MonotonicTime.distant_future() } else { session.begin_waiting(@now) }
    @step(catalog, wake_at)
    while @next_report() is some(report) {
      if session.receive(catalog, report) is some(notice) { @transmit(:notice(notice), 0) }
    }
  }
}

data Outcome { took: Duration, first_estimate: Duration, plan_count: Size, built: Set<FileId> }

fn sync(
  take files: List<File>,
  wanted: [FileId],
  take conditions: Conditions,
  take disk: Drive = Drive {},
) -> Outcome {
  began = Clock.monotonic()
  var station = Workstation { conditions, disk, now: began, link_free_at: began }
  station.connect(Catalog.new(files), wanted)

  expect wanted.all(id => station.disk.is_good(id))
  expect station.running is none and station.queue.is_empty()
  Outcome {
    took: station.now - began,
    first_estimate: station.estimates[0],
    plan_count: station.estimates.size,
    built: station.accepted,
  }
}

data Sketch {
  kilobytes: u8,
  work: u8?,
  inputs: List<u8>,
  fault: Fault,
  damage: List<DamageCount>,  // for each piece, from the last one back
  is_wanted: Bool,
  is_held: Bool,
}

test "whatever goes wrong, every wanted file arrives and no build has a bad input" (
  sketches: List<Sketch>,
  link_speed: LinkSpeed,
  slowness: u8,
  planning_ms: u8,
  report_ms: u16,
) {
  var files = List<File>(), wanted = List<FileId>(), disk = Drive {}, damage = Map<Piece, Size>()
  for id, sketch in sketches {
    size = Int(sketch.kilobytes) * 4096
    inputs: List<FileId> = if id == 0 { [] } else { sketch.inputs.map(n => Int(n) % id) }
    files.push(match sketch.work {
      some(work) => derived(id, size, 1 + Int(work), inputs)
      none => source(id, size)
    })

    if sketch.is_wanted { wanted.push(id) }
    if sketch.is_held { disk.placed[id] = file_checksum(id) }

    piece_count = files[id].piece_checksums.size
    for at, count in sketch.damage.first_items(piece_count) {
      damage[Piece { file: id, index: piece_count - 1 - at }] = count
    }
  }

  conditions = Conditions {
    faults: sketches.map(sketch => sketch.fault),
    damage,
    link_speed,
    build_speed: 256 - Int(slowness),
    planning_time: Int(planning_ms) * 1ms,
    report_delay: Int(report_ms) * 1ms,
  }

  _ = sync(files, wanted, conditions, disk)
}

test "the same, in busy sessions with deep recipes" {
  var rng = random.new(u64(each(0..40)))
  files = List.filled_by(30, id => {
    size = rng.below(30 * piece_size)
    if id < 4 { return source(id, size / 10) }
    inputs: List<FileId> = List.filled_by(1 + rng.below(2), _ => rng.below(id))
    derived(id, size, 1 + rng.below(1000), inputs)
  })

  kinds: List<Fault> = [:slow(9), :hangs, :wrong, :crashes]
  var conditions = Conditions {
    faults: List.filled_by(30, _ => kinds.get(rng.below(10)) else :none_at_all),
    planning_time: 1ms * rng.below(50),
    report_delay: 1ms * rng.below(300),
  }

  for id, file in files {
    for index in 0..file.piece_checksums.size {
      if rng.below(10) == 0 {
        conditions.damage[Piece { file: id, index }] = 1 + rng.below(4)
      }
    }
  }

  _ = sync(files, List.filled_by(15, at => 15 + at), conditions)
}

test "only one piece's fifth damaged arrival ends a session" {
  files: List<File> = [source(0, 3 * piece_size)]
  var conditions = Conditions { faults: [:none_at_all] }

  // A copy that follows a damaged piece is ignored, so just four of each piece's copies count.
  for index in 0..3 {
    conditions.damage[Piece { file: 0, index }] = 4 * (index + 1)
  }

  expect sync(files, [0], conditions) succeeds

  conditions.damage = Map.of_pairs([(Piece { file: 0, index: each(0..3) }, 5)])
  expect sync(files, [0], conditions) fails :damaged(0)
}

// Ten models of 100 KB, and 100 shapes that each take a second to download or to build.
fn sync_shapes(fault: Fault, link_speed: LinkSpeed = 1_000_000, build_speed: Int = 100) -> Outcome {
  files = List.filled_by(110, id => {
    if id < 10 { source(id, 100_000) } else { derived(id, 1_000_000, 1000, [id % 10]) }
  })

  wanted: List<FileId> = List.filled_by(100, at => 10 + at)
  sync(files, wanted, Conditions { faults: List.filled(110, fault), link_speed, build_speed })
}

test "with no surprises, one plan is enough, and its estimate comes true" {
  outcome = sync_shapes(:none_at_all)
  expect outcome.plan_count == 1 and outcome.built.size == 50
  expect outcome.first_estimate == 50500ms and (outcome.took - 50500ms).abs() < 100ms
}

test "the work is shared out again if builds are slower or faster than was said" {
  // At best, 100 shapes take 80 s at 1.25 a second, and 25 s at 4 a second, besides the models.
  (build_speed, limit) = each((25, 84s), (300, 27s))
  expect sync_shapes(:none_at_all, build_speed: build_speed).took < limit
}

test "a tool that always goes wrong costs little more than downloading" {
  outcome = sync_shapes(each(Fault.wrong, Fault.crashes, Fault.hangs))
  expect outcome.built.is_empty() and outcome.took < 103s
}

test "a link that's slower than was said doesn't make builds look late" {
  outcome = sync_shapes(:none_at_all, link_speed: 50_000)
  expect outcome.plan_count == 1 and outcome.built.size == 50
}
