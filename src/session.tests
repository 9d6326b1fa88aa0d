// Runs whole sessions against a simulated workstation. It keeps the checksum of everything on its
// disk, and checks every order and notice against that.
import random
import tasks
import ./catalog { File, piece_size }
import ./catalogs { derived, file_checksum, piece_checksum, source, wrong_checksum }
import ./messages
import ./planner
import ./recipes { Work }
import ./schedule { arrange, finish_time }

type Fault = none_at_all | slow(factor: u8) | hangs | wrong | crashes

// A fifth time would end the session, if the file is wanted.
type DamageCount = Int where 0 <= it <= 4

data Drive {
  placed: Map<FileId, Checksum> = Map(),   // files in their real places
  pieces: Map<Piece, Checksum> = Map(),    // unfinished downloads
  outputs: Map<FileId, Checksum> = Map(),  // builds that haven't been accepted or rejected
}

fn Drive.is_good(self, id: FileId) -> Bool { @placed.get(id) == file_checksum(id) }

fn Drive.is_intact(self, piece: Piece) -> Bool {
  @pieces.get(piece) == piece_checksum(piece.file, piece.index)
}

// Something that the workstation does partway. Its real speeds change to those that it reports.
// A `want` picks one of the catalog's files.
type Change = link(LinkSpeed) | speed(BuildSpeed) | cores(CoreCount) | want(u8) | reconnect

data Conditions {
  faults: List<Fault> = [],           // of each file's build. Those past the end have none.
  damage: Map<Piece, Size> = Map(),   // how many times each piece arrives damaged
  unreadable: Set<Piece> = Set(),     // on the server
  changes: List<(u8, Change)> = [],   // each with the number of steps since the one before
  link_speed: LinkSpeed = 1_000_000,  // the real speeds, which may not be the reported ones
  build_speed: Int = 100,
  core_count: CoreCount = 1,
  planning_time: Duration = 0s,
  report_delay: Duration = 0s,
}

fn Conditions.fault_of(self, id: FileId) -> Fault { @faults.get(id) else :none_at_all }

fn Conditions.can_cause(self, refusal: Refusal) -> Bool {
  match refusal {
    :damaged(id) => @damage.any((piece, count) => piece.file == id and count >= 5)
    :unavailable(id) => @unreadable.any(piece => piece.file == id)
    else => false
  }
}

// Something that the server has sent.
type Message = order(Order) | notice(Notice)

data RunningBuild { file: FileId, ends_at: MonotonicTime, took: Duration }

type Workstation {
  conditions: Conditions,
  disk: Drive,
  asked_for: Set<FileId>,
  promised: Set<FileId> = Set(),  // those that were in this session's request, or have been added
  said_link_speed: LinkSpeed = 1_000_000,
  said_build_speed: BuildSpeed = 100,
  steps_since_change: Size = 0,
  kept_pieces: Set<Piece> = Set(),  // those that this session has no reason to send
  now: MonotonicTime,
  wire: Deque<(MonotonicTime, Message)> = Deque(),  // each with the time that it arrives
  reports: Deque<(MonotonicTime, Report)> = Deque(),
  link_free_at: MonotonicTime,
  queue: Deque<FileId> = Deque(),
  running: List<RunningBuild> = [],
  ordered: Set<FileId> = Set(),
  start_times: Map<FileId, MonotonicTime> = Map(),
  times_left: Map<FileId, Micros> = Map(),  // what the server last expected of each running build
  accepted: Map<FileId, MonotonicTime> = Map(),
  canceled: Map<FileId, MonotonicTime> = Map(),
  estimates: List<Duration> = [],
  is_done: Bool = false,
  has_lowered_cores: Bool = false,
}

const latency = 5ms

fn Workstation.transmit(edit self, message: Message, size: Size) {
  @link_free_at = max(@link_free_at, @now) + 1s * size / @conditions.link_speed
  @wire.push_back((@link_free_at + latency, message))
}

fn Workstation.report(edit self, report: Report) {
  @reports.push_back((@now + @conditions.report_delay, report))
}

fn Workstation.take_notice(edit self, catalog: Catalog, notice: Notice) {
  match notice {
    :plan(time, download_only_time, _, _) => {
      expect time <= download_only_time
      @estimates.push(time * 1us)
    }
    :added(id) => _ = @promised.add(id)
    :complete(id) => {
      for index in 0..catalog.files[id].piece_checksums.size {
        expect @disk.is_intact(Piece { file: id, index })
        @disk.pieces.swap_remove(Piece { file: id, index })
      }

      expect not @disk.is_good(id)
      @disk.placed[id] = file_checksum(id)
    }
    :accept(id) => {
      expect @disk.outputs.swap_remove(id) == file_checksum(id) and not @disk.is_good(id)
      @disk.placed[id] = file_checksum(id)
      @accepted[id] = @now
    }
    :reject(id) => expect @ordered.has(id) and @disk.outputs.swap_remove(id) != file_checksum(id)
    :cancel(id) => {
      expect @ordered.has(id) and not @disk.is_good(id)
      @canceled[id] = @now
      @queue.retain(queued => queued != id)
      @running.retain(build => build.file != id)
      @disk.outputs.swap_remove(id)
    }
  }
}

fn Workstation.take_order(edit self, catalog: Catalog, order: Order) {
  match order {
    :build(id) => {
      expect catalog.recipe(id).inputs.all(input => @disk.is_good(input))
      expect not @disk.is_good(id) and @ordered.add(id)
      @queue.push_back(id)
      @start_builds(catalog)
    }
    :send(piece) => @save_piece(piece)
    :done => {
      expect @promised.all(id => @disk.is_good(id))
      @is_done = true
    }
  }
}

// A damaged copy overwrites an intact one, as it would on a real disk.
fn Workstation.save_piece(edit self, piece: Piece) {
  expect not @disk.is_good(piece.file) and not @kept_pieces.has(piece)
  var checksum = piece_checksum(piece.file, piece.index)
  if @conditions.damage.get(piece) is some(count) and count > 0 {
    @conditions.damage[piece] = count - 1
    checksum = wrong_checksum
  }

  is_next = piece.index == 0 or @kept_pieces.has(Piece { ..piece, index: piece.index - 1 })
  if is_next and checksum != wrong_checksum { @kept_pieces.add(piece) }
  @disk.pieces[piece] = checksum
  @report(:got(piece, checksum))
}

fn Workstation.start_builds(edit self, catalog: Catalog) {
  while @running.size < @conditions.core_count and @queue.pop_front() is some(file) {
    @start_build(catalog, file)
  }
}

fn Workstation.start_build(edit self, catalog: Catalog, file: FileId) {
  @start_times[file] = @now
  usual = 100ms * catalog.recipe(file).work / @conditions.build_speed
  took = match @conditions.fault_of(file) {
    :slow(factor) => usual * Int(factor)
    :hangs => 24h * 3650
    else => usual
  }

  @running.push(RunningBuild { file, ends_at: @now + took, took })
  @running.sort_by(build => build.ends_at)
}

fn Workstation.finish_build(edit self) {
  build = @running.remove(0)
  fault = @conditions.fault_of(build.file)
  if fault is :crashes { return @report(:failed(build.file)) }
  checksum = if fault is :wrong { wrong_checksum } else { file_checksum(build.file) }
  @disk.outputs[build.file] = checksum
  @report(:built(build.file, checksum, build.took))
}

// Moves on to the next thing that happens, or to the time that the server wakes.
fn Workstation.step(edit self, catalog: Catalog, wake_at: MonotonicTime) {
  @start_builds(catalog)
  arrives_at = @wire.first()?.0 else MonotonicTime.distant_future()
  ends_at = @running.first()?.ends_at else MonotonicTime.distant_future()
  heard_at = @reports.first()?.0 else MonotonicTime.distant_future()
  next_at = min(min(wake_at, heard_at), min(arrives_at, ends_at))
  expect next_at - @now < 24h * 365  // Otherwise the session is stuck.
  if @running.is_empty() and @wire.is_empty() and @reports.is_empty() { expect wake_at <= @now }
  @now = max(@now, next_at)

  if ends_at <= @now { return @finish_build() }
  if arrives_at > @now { return }
  match (@wire.pop_front() else return).1 {
    :order(order) => @take_order(catalog, order)
    :notice(notice) => @take_notice(catalog, notice)
  }
}

// Returns a report that has reached the server.
fn Workstation.next_report(edit self) -> Report? {
  if (try @reports.first()).0 > @now { return none }
  @reports.pop_front()?.1
}

// Returns false if the change is to drop the connection.
fn Workstation.make_due_change(edit self, catalog: Catalog) -> Bool {
  (gap, change) = @conditions.changes.first() else return true
  @steps_since_change += 1
  if @steps_since_change <= gap { return true }

  @steps_since_change = 0
  match change {
    :link(speed) => {
      (@said_link_speed, @conditions.link_speed) = (speed, speed)
      @report(:link(speed))
    }
    :speed(speed) => {
      (@said_build_speed, @conditions.build_speed) = (speed, max(speed, 1))
      @report(:speed(speed))
    }
    :cores(count) => {
      if count < @conditions.core_count { @has_lowered_cores = true }
      @conditions.core_count = count
      @report(:cores(count))
    }
    :want(choice) if not catalog.files.is_empty() => {
      id = Int(choice) % catalog.files.size
      @asked_for.add(id)
      @report(:want(id))
    }
    :want(_) | :reconnect => {}
  }

  @conditions.changes.remove(0).1 is not :reconnect
}

// Forgets any earlier session, and says what's on the drive.
fn Workstation.request(edit self, catalog: Catalog) -> Request {
  (@wire, @reports, @link_free_at) = (Deque(), Deque(), @now)
  (@queue, @running, @ordered, @disk.outputs) = (Deque(), [], Set(), Map())
  (@start_times, @times_left, @kept_pieces, @has_lowered_cores) = (Map(), Map(), Set(), false)
  (@promised, @is_done) = (@asked_for, false)

  var request = Request {
    link_speed: @said_link_speed,
    build_speed: @said_build_speed,
    core_count: @conditions.core_count,
    held: @disk.placed,
    wanted: @asked_for,
  }

  for id, file in catalog.files {
    var is_intact_so_far = true
    for index in 0..file.piece_checksums.size {
      piece = Piece { file: id, index }
      if @disk.pieces.get(piece) is some(checksum) { request.add_part(catalog, piece, checksum) }
      is_intact_so_far = is_intact_so_far and @disk.is_intact(piece)
      if is_intact_so_far and index + 1 < file.piece_checksums.size { @kept_pieces.add(piece) }
    }
  }

  request
}

// How many microseconds it would take to download every wanted file that isn't in place.
fn Workstation.time_to_download(self, catalog: Catalog, wanted: [FileId], speed: LinkSpeed) -> Int {
  missing = wanted.filter(id => not @disk.is_good(id))
  missing.sum(id => (catalog.files[id].size * 1_000_000).ceil_div(speed))
}

// A build can't be late before the workstation has begun it, and its wait isn't counted.
fn Workstation.check_late_builds(self, catalog: Catalog, processor: Processor) {
  // An order may cross with a lower `cores`. The server only allows a second for that (README.md).
  round_trip = latency + @conditions.planning_time + @conditions.report_delay
  if @has_lowered_cores and round_trip >= 1s { return }
  margin = if @has_lowered_cores { round_trip } else { latency + @conditions.planning_time }
  for id in processor.jobs.files() {
    if not processor.timing.is_late(id) { continue }
    timed = (processor.timing.time_left(id, catalog.recipe(id).work, @now) else 0) * 1us
    expect @start_times.get(id) is some(started_at) and timed <= @now - started_at + margin
  }
}

// Until a running build is late, only a `speed` line can raise the time that it's expected to need.
// That holds from when the server has heard all that the workstation said before it started.
fn Workstation.check_running_builds(edit self, catalog: Catalog, session: Session) {
  if @running.is_empty() or @has_lowered_cores { return }
  var processor = copy session.processor
  _ = processor.check_timers(@now)
  heard_until = (@reports.first()?.0 else MonotonicTime.distant_future()) - @conditions.report_delay
  for RunningBuild { file, .. } in @running {
    if @start_times[file] >= heard_until or processor.timing.is_late(file) { continue }
    if session.inventory.stage(file) is not :building { continue }
    time_left = processor.timing.time_left(file, catalog.recipe(file).work, @now) else continue
    expect time_left <= (@times_left.get(file) else time_left)
    @times_left[file] = time_left
  }
}

// No core lacks an order while one of the plan's builds could have it.
fn Session.expect_no_idle_core(self, catalog: Catalog, planned: [FileId]) {
  ordered = @processor.jobs.files()
  expect Set.of(ordered).size == ordered.size
    and ordered.all(id => @inventory.stage(id) is :building)
  if @processor.speed() == 0 or ordered.size >= @processor.core_count { return }
  for id in planned {
    if @inventory.stage(id) is :missing and not @inventory.is_given_up(id) {
      expect not catalog.recipe(id).inputs.all(input => @inventory.has(input))
    }
  }
}

// Plays the server's part, as talk does, until the workstation is done or drops the connection.
fn Workstation.connect(edit self, catalog: Catalog) {
  var session = Session.new(catalog, @request(catalog)), wanted = @asked_for.keys()
  var heard_link_speed = @said_link_speed, has_ended = false, given_up = Set<FileId>()
  var planned = List<FileId>()
  while not @is_done and @make_due_change(catalog) {
    if not has_ended and session.is_plan_due(@now) {
      @check_late_builds(catalog, session.processor)
      outlook = session.outlook(catalog, @now)
      @now += @conditions.planning_time
      plan = planner.choose(outlook.problem)
      planned = plan.schedule.builds.map(item => outlook.files[item])
      for notice in session.follow(catalog, outlook, plan, @now) {
        if notice is :plan(_, download_only_time, _, _) {
          expect download_only_time <= @time_to_download(catalog, wanted, heard_link_speed)
        }

        @transmit(:notice(notice), 0)
      }
    }

    while not has_ended and session.next_order(catalog) is some(order) {
      if order is :send(piece) and @conditions.unreadable.has(piece) {
        @conditions.unreadable.swap_remove(piece)  // It's put right, but too late for this session.
        notice = session.withdraw(catalog, piece)
        expect given_up.add(piece.file) and notice is none
        continue
      }

      if order is :send(Piece { file, .. }) | :build(file) { expect not given_up.has(file) }
      @transmit(:order(order), if order is :send(piece) { piece.size(catalog) } else { 0 })
      has_ended = order is :done
    }

    session.expect_no_idle_core(catalog, planned)
    wake_at = if has_ended { MonotonicTime.distant_future() } else { session.begin_waiting(@now) }
    @step(catalog, wake_at)
    loop {
      @check_running_builds(catalog, session)
      report = @next_report() else break
      if report is :speed(_) { @times_left = Map() }
      if report is :link(speed) { heard_link_speed = speed }
      if report is :want(id) {
        if has_ended { continue }
        wanted.push_unique(id)
        @transmit(:notice(:added(id)), 0)
      }

      notice = session.receive(catalog, report) else continue
      if notice is :complete(id) | :accept(id) { expect not given_up.has(id) }
      @transmit(:notice(notice), 0)
    }
  }
}

// The files that were built or canceled come with how long after the start that was.
data Outcome {
  took: Duration,
  first_estimate: Duration,
  plan_count: Size,
  built: Map<FileId, Duration>,
  canceled: Map<FileId, Duration>,
}

fn sync(
  take files: List<File>,
  wanted: [FileId],
  take conditions: Conditions,
  take disk: Drive = Drive {},
  said_link_speed: LinkSpeed = 1_000_000,
  said_build_speed: BuildSpeed = 100,
) -> Outcome {
  began = Clock.monotonic()
  var station = Workstation {
    conditions,
    disk,
    asked_for: Set.of(wanted),
    said_link_speed,
    said_build_speed,
    now: began,
    link_free_at: began,
  }

  // It connects again for a file that it asked for too late. If one that it asked for partway
  // really can't be downloaded, it connects again and does without.
  catalog = Catalog.new(files)
  while not (station.is_done and station.promised.has_all(station.asked_for)) {
    station.connect(catalog) catch Refusal(refusal) {
      (:damaged(id) | :unavailable(id)) = refusal else fail refusal
      if wanted.has(id) { fail refusal }
      expect conditions.can_cause(refusal) and station.asked_for.swap_remove(id)
    }
  }

  expect wanted.all(id => station.disk.is_good(id))
  expect station.running.is_empty() and station.queue.is_empty()
  Outcome {
    took: station.now - began,
    first_estimate: station.estimates[0],
    plan_count: station.estimates.size,
    built: Map.of_pairs(station.accepted.map((id, time) => (id, time - began))),
    canceled: Map.of_pairs(station.canceled.map((id, time) => (id, time - began))),
  }
}

type Holding = nothing | current | out_of_date
type KeptPiece = intact | torn | lost

fn Drive.hold(edit self, file: File, id: FileId, holding: Holding, kept: [KeptPiece]) {
  match holding {
    :nothing => {}
    :current => @placed[id] = file_checksum(id)
    :out_of_date => @placed[id] = wrong_checksum
  }

  for index, piece in kept.first_items(file.piece_checksums.size) {
    match piece {
      :intact => @pieces[Piece { file: id, index }] = piece_checksum(id, index)
      :torn => @pieces[Piece { file: id, index }] = wrong_checksum
      :lost => {}
    }
  }
}

data Sketch {
  kilobytes: u8,
  work: u8?,
  inputs: List<u8>,
  fault: Fault,
  damage: List<DamageCount>,  // for each piece, from the last one back
  is_wanted: Bool,
  extra_damage: u8,  // for each of those pieces, if the file isn't wanted
  holding: Holding,
  kept: List<KeptPiece>,
}

test "whatever goes wrong, every wanted file arrives and no build has a bad input" (
  sketches: List<Sketch>,
  link_speed: LinkSpeed,
  more_cores: CoreCount?,
  slowness: u8,
  planning_ms: u8,
  report_ms: u16,
  changes: List<(u8, Change)>,
) {
  var files = List<File>(), wanted = List<FileId>(), disk = Drive {}, damage = Map<Piece, Size>()
  for id, sketch in sketches {
    size = Int(sketch.kilobytes) * 4096
    inputs: List<FileId> = if id == 0 { [] } else { sketch.inputs.map(n => Int(n) % id) }
    files.push(match sketch.work {
      some(work) => derived(id, size, 1 + Int(work), inputs)
      none => source(id, size)
    })

    if sketch.is_wanted { wanted.push(id) }
    disk.hold(files[id], id, sketch.holding, sketch.kept)

    piece_count = files[id].piece_checksums.size
    for at, count in sketch.damage.first_items(piece_count) {
      extra = if sketch.is_wanted { 0 } else { Int(sketch.extra_damage) }
      damage[Piece { file: id, index: piece_count - 1 - at }] = count + extra
    }
  }

  conditions = Conditions {
    faults: sketches.map(sketch => sketch.fault),
    damage,
    changes,
    link_speed,
    build_speed: 256 - Int(slowness),
    core_count: more_cores else 1,
    planning_time: Int(planning_ms) * 1ms,
    report_delay: Int(report_ms) * 1ms,
  }

  _ = sync(files, wanted, conditions, disk)
}

fn random_change(edit rng: random.Rng, max_cores: CoreCount) -> Change {
  if max_cores > 1 and rng.below(2) == 0 { return :cores(1 + rng.below(max_cores)) }
  match rng.below(5) {
    0 => :reconnect
    1 => :speed(0)
    2 => :speed(1 + rng.below(1000))
    3 => :speed(100)
    else => :link(10_000 + rng.below(3_000_000))
  }
}

// A troubled workstation starts with old files and unfinished downloads, and changes as it goes.
// Pieces of the first 15 files, which it doesn't want, may be unreadable or always damaged.
fn sync_busily(seed: u64, is_troubled: Bool, core_count: CoreCount, want_count: Size = 0) {
  var rng = random.new(seed)
  files = List.filled_by(30, id => {
    size = rng.below(30 * piece_size)
    if id < 4 { return source(id, size / 10) }
    inputs: List<FileId> = List.filled_by(1 + rng.below(2), _ => rng.below(id))
    derived(id, size, 1 + rng.below(1000), inputs)
  })

  kinds: List<Fault> = [:slow(9), :hangs, :wrong, :crashes]
  var conditions = Conditions {
    faults: List.filled_by(30, _ => kinds.get(rng.below(10)) else :none_at_all),
    planning_time: 1ms * rng.below(50),
    report_delay: 1ms * rng.below(300),
    core_count,
  }

  for id, file in files {
    for index in 0..file.piece_checksums.size {
      if rng.below(10) == 0 {
        conditions.damage[Piece { file: id, index }] = 1 + rng.below(4)
      }
    }
  }

  var disk = Drive {}
  if is_troubled {
    for _ in 0..rng.below(8) {
      conditions.damage[Piece { file: rng.below(15), index: rng.below(3) }] = 5 + rng.below(20)
      conditions.unreadable.add(Piece { file: rng.below(15), index: rng.below(3) })
    }

    conditions.changes =
      List.filled_by(8, _ => (u8(rng.below(100)), random_change(edit rng, core_count)))
    for id, file in files {
      kept = List.filled_by(rng.below(40), _ => KeptPiece.all.get(rng.below(40)) else :intact)
      disk.hold(file, id, Holding.all.get(rng.below(8)) else :out_of_date, kept)
    }
  }

  // If it asks for more partway, it starts with fewer.
  for _ in 0..want_count {
    change: (u8, Change) = (u8(rng.below(30)), :want(u8(rng.below(30))))
    conditions.changes.insert(rng.below(conditions.changes.size + 1), change)
  }

  _ = sync(files, List.filled_by(15 - want_count, at => 15 + at), conditions, disk)
}

test "the same, in busy sessions with deep recipes" {
  sync_busily(u64(each(0..40)), each(false, true), each(1, 4))
}

test "the same, with any seed" (seed: u64) { sync_busily(seed, true, each(1, 2, 6)) }

test "the same, while it asks for more files" (seed: u64) {
  sync_busily(seed, each(false, true), each(1, 4), want_count: 10)
}

// A model, a hull of three pieces that's built from it, and a tree that's built from the hull.
test "each change, at each step, meets each fault of a build" {
  files: List<File> = [
    source(0, 1000),
    derived(1, 3 * piece_size, 50, [0]),
    derived(2, 9 * piece_size, 50, [1]),
  ]

  faults: List<Fault> = [:none_at_all, :slow(30), :hangs, :wrong, :crashes]
  change = each(
    Change.reconnect,
    :speed(0),
    :speed(1),
    :link(10_000),
    :link(1_000_000_000),
    :want(0),
    :want(1),
    :want(2),
  )
  wanted: List<FileId> = if each(false, true) { [1, 2] } else { [2] }
  var disk = Drive {}
  for id, file in files { disk.hold(file, id, :out_of_date, [:intact, :torn]) }

  for hull_fault in faults {
    for tree_fault in faults {
      for step in 0..30 {
        conditions = Conditions {
          faults: [:none_at_all, hull_fault, tree_fault],
          damage: Map.of_pairs([(Piece { file: 1, index: 2 }, 2)]),
          changes: [(u8(step), change)],
          report_delay: 20ms,
        }

        _ = sync(files, wanted, conditions, disk)
      }
    }
  }
}

test "only one piece's fifth damaged arrival ends a session" {
  files: List<File> = [source(0, 3 * piece_size)]
  var conditions = Conditions {}

  // A copy that follows a damaged piece is ignored, so just four of each piece's copies count.
  for index in 0..3 {
    conditions.damage[Piece { file: 0, index }] = 4 * (index + 1)
  }

  expect sync(files, [0], conditions) succeeds

  conditions.damage = Map.of_pairs([(Piece { file: 0, index: each(0..3) }, 5)])
  expect sync(files, [0], conditions) fails :damaged(0)
}

// Makes a new plan, and returns the orders that follow.
fn Session.plan_and_order(edit self, catalog: Catalog) -> List<Order> {
  outlook = @outlook(catalog, Clock.monotonic())
  _ = @follow(catalog, outlook, planner.choose(outlook.problem), Clock.monotonic())
  var orders = List<Order>()
  while @next_order(catalog) is some(order) { orders.push(order) }

  orders
}

test "an input that's given up while it's being built is canceled, and never accepted" {
  // The input takes 59 s to download, and 100 s to build until the speed changes.
  catalog =
    Catalog.new([derived(0, 9 * piece_size, 100_000, []), derived(1, 90 * piece_size, 1, [0])])
  request = Request { link_speed: 10_000, build_speed: 100, wanted: Set.of([1]) }
  var session = Session.new(catalog, request)
  (first, second) = (Piece { file: 0, index: 0 }, Piece { file: 0, index: 1 })
  for attempt in 1..=5 {
    expect session.plan_and_order(catalog) == [:send(first), :send(second)]
    if attempt == 5 { break }
    for piece in [first, second] { _ = session.receive(catalog, :got(piece, wrong_checksum)) }
  }

  _ = session.receive(catalog, :speed(1000))
  expect session.plan_and_order(catalog) == [:build(0)]
  expect session.receive(catalog, :got(first, wrong_checksum)) == :cancel(0)
  expect session.receive(catalog, :built(0, file_checksum(0), 10s)) is none
  expect session.receive(catalog, :got(second, piece_checksum(0, 1))) is none
  expect session.plan_and_order(catalog)
    == [:send(Piece { file: 1, index: 0 }), :send(Piece { file: 1, index: 1 })]
}

test "a file that lost its input is still downloaded and built from, if that pays" {
  files: List<File> = [
    source(0, 1000),
    derived(1, 3 * piece_size, 10, [0]),
    derived(2, 90 * piece_size, 10, [1]),
  ]

  var conditions = Conditions {}
  expect sync(files, [2], conditions).built.keys() == [1, 2]
  conditions.unreadable.add(Piece { file: 0, index: 0 })
  expect sync(files, [2], conditions).built.keys() == [2]
}

// Ten models of 100 KB, and 100 shapes that each take a second to download or to build.
fn sync_shapes(
  fault: Fault,
  link_speed: LinkSpeed = 1_000_000,
  build_speed: Int = 100,
  take changes: List<(u8, Change)> = [],
  core_count: CoreCount = 1,
) -> Outcome {
  files = List.filled_by(110, id => {
    if id < 10 { source(id, 100_000) } else { derived(id, 1_000_000, 1000, [id % 10]) }
  })

  wanted: List<FileId> = List.filled_by(100, at => 10 + at)
  sync(files, wanted, Conditions {
    faults: List.filled(110, fault),
    changes,
    link_speed,
    build_speed,
    core_count,
  })
}

test "with no surprises, one plan is enough, and its estimate comes true" {
  outcome = sync_shapes(:none_at_all)
  expect outcome.plan_count == 1 and outcome.built.size == 50
  expect outcome.first_estimate == 50500ms and (outcome.took - 50500ms).abs() < 100ms
}

test "the same, on several cores" {
  (core_count, limit) = each((3, 26s), (8, 13s), (256, 2s))
  outcome = sync_shapes(:none_at_all, core_count: core_count)
  expect outcome.plan_count == 1 and outcome.first_estimate <= limit
  expect (outcome.took - outcome.first_estimate).abs() < 300ms
}

test "builds that were running when cores were taken back are planned to run on" {
  catalog = Catalog.new(List.filled_by(5, id => derived(id, 30_000_000, 10_000, [])))
  wanted: Set<FileId> = Set.of([0, 1, 2, 3, 4])
  request = Request { link_speed: 1_000_000, build_speed: 100, core_count: 4, wanted }
  var session = Session.new(catalog, request)
  _ = session.plan_and_order(catalog)
  began = Clock.monotonic()
  _ = session.begin_waiting(began)

  // The fifth waits for all four. In their first second, three of those may not have started.
  (heard_after, time, build_count) = each((1s, 19s, 5), (999ms, 39_001ms, 4))
  _ = session.receive(catalog, :cores(1))
  expect session.is_plan_due(began + heard_after)
  plan = planner.choose(session.outlook(catalog, began + heard_after).problem)
  expect plan.time == time.micros() and plan.schedule.builds.size == build_count
}

test "a build isn't late if its order crossed with a lower number of cores" {
  files = List.filled_by(4, id => derived(id, 10_000_000, 2000, []))
  outcome = sync(files, [0, 1, 2, 3], Conditions {
    changes: [(0, :cores(1))],
    report_delay: each(0ms, 900ms),
    core_count: 4,
  })

  expect outcome.plan_count == 2 and outcome.built.size == 4 and outcome.took > 8s
}

test "a plan that cancels several late builds halves the speed once" {
  catalog = Catalog.new(List.filled_by(4, id => derived(id, 1_000_000, 1000, [])))
  wanted: Set<FileId> = Set.of([0, 1, 2, 3])
  request = Request { link_speed: 1_000_000, build_speed: 100, core_count: 4, wanted }
  var session = Session.new(catalog, request)
  expect session.plan_and_order(catalog).count(order => order is :build(_)) >= 3
  _ = session.begin_waiting(Clock.monotonic())
  _ = tasks.sleep(10s)
  expect session.is_plan_due(Clock.monotonic())
  _ = session.plan_and_order(catalog)
  expect session.processor.is_idle() and session.processor.speed() == 50

  // A new number of cores doesn't undo that.
  _ = session.receive(catalog, :cores(2))
  expect session.processor.speed() == 50
}

test "the work is shared out again if builds are slower or faster than was said" {
  // At best, 100 shapes take 80 s at 1.25 a second, and 25 s at 4 a second, besides the models.
  (build_speed, limit) = each((25, 84s), (300, 27s))
  expect sync_shapes(:none_at_all, build_speed: build_speed).took < limit
}

test "a tool that always goes wrong costs little more than downloading" {
  outcome = sync_shapes(each(Fault.wrong, Fault.crashes, Fault.hangs))
  expect outcome.built.is_empty() and outcome.took < 103s
}

test "a link that's slower than was said doesn't make builds look late" {
  outcome = sync_shapes(:none_at_all, link_speed: 50_000)
  expect outcome.plan_count == 1 and outcome.built.size == 50
}

test "the work is shared out again when the workstation reports a new speed" {
  // At best, 100 shapes take 25 s at 4 a second, and 100 s on the link alone, besides the models.
  (change, limit) =
    each<(Change, Duration)>((:link(3_000_000), 27s), (:speed(300), 27s), (:speed(0), 102s))
  expect sync_shapes(:none_at_all, changes: [(0, change)]).took < limit
}

test "a damaged piece is sent again at once if there's nothing else to do" {
  conditions = Conditions {
    damage: Map.of_pairs([(Piece { file: 0, index: 0 }, 1)]),
    planning_time: 5s,
  }

  // That's time for two plans.
  expect sync([source(0, 1000)], [0], conditions).took < 11s
}

test "a good build isn't canceled while a cancel of the one before it is still on its way" {
  files: List<File> = [
    derived(0, 2_000_000, 100, []),
    derived(1, 2_000_000, 100, []),
    source(2, 200_000),
  ]

  // The source file takes up the link for the first 20 s.
  conditions = Conditions { faults: [:hangs], link_speed: 10_000 }
  expect sync(files, [0, 1, 2], conditions).built.keys() == [1]
}

// Holds the first file, which is a source. By default it wants each file that has a recipe.
fn sync_from_source(
  take files: List<File>,
  take conditions: Conditions,
  wanted: List<FileId>? = none,
  said_link_speed: LinkSpeed = 1_000_000,
  said_build_speed: BuildSpeed = 100,
) -> Outcome {
  all: List<FileId> = List.filled_by(files.size, id => id)
  asked_for = wanted else all.filter(id => files[id].recipe is not none)
  disk = Drive { placed: Map.of_pairs([(0, file_checksum(0))]) }
  sync(files, asked_for, conditions, disk, said_link_speed, said_build_speed)
}

// A source, and a file of each size that's built from it with that much work.
fn source_and_shapes(shapes: [(Size, Work)]) -> List<File> {
  var files: List<File> = [source(0, 1)]
  for (size, work) in shapes { files.push(derived(files.size, size, work, [0])) }

  files
}

// A chain of ten builds of a second, and enough others to keep three more cores as busy.
fn chain_among_others(work: Work) -> List<File> {
  List.filled_by(11 + 30_000 / work, id => {
    if id == 0 { return source(0, 1) }
    if id <= 10 {
      derived(id, 50_000_000, 1000, [id - 1])
    } else {
      derived(id, 20_000 * work, work, [0])
    }
  })
}

test "a chain keeps its place among builds that could be ordered ahead of it" {
  (work, limit) = each((2000, 10_100ms), (1000, 10_100ms), (50, 11s))
  outcome = sync_from_source(chain_among_others(work), Conditions { core_count: 4 })
  expect outcome.first_estimate == 10s and outcome.plan_count == 1 and outcome.took < limit
}

// A source, and a file of 10 MB that's built from it with each of these amounts of work.
fn large_shapes(works: [Work]) -> List<File> {
  source_and_shapes(works.map(work => (10_000_000, work)))
}

fn is_about(time: Duration, expected: Duration) -> Bool { (time - expected).abs() < 100ms }

test "a long build doesn't run on alone at the end, however the files are listed" {
  var works = List<Work>.filled(3, 1000), wanted: List<FileId> = [1, 2, 3, 4]
  works.insert(each(0..=3), 3000)
  for at in 0..3 { wanted.swap(at, each(at..4)) }

  outcome = sync_from_source(large_shapes(works), Conditions { core_count: 2 }, wanted)
  expect outcome.first_estimate == 3s and outcome.built.size == 4
  expect outcome.plan_count == 1 and is_about(outcome.took, 3s)
}

test "builds that wait for a core aren't late, and side by side they look no slower" {
  outcome = sync_from_source(large_shapes(List.filled(6, 1000)), Conditions { core_count: 2 })
  expect outcome.first_estimate == 3s and outcome.built.size == 6
  expect outcome.plan_count == 1 and is_about(outcome.took, 3s)
}

test "a hung build holds only its own core, and is canceled when it would be if it were alone" {
  conditions = Conditions { faults: [:none_at_all, :none_at_all, :hangs], core_count: 2 }
  outcome = sync_from_source(large_shapes(List.filled(6, 1000)), conditions)
  expect outcome.built.keys() == [1, 3, 4, 5, 6] and is_about(outcome.built[6], 5s)
  expect outcome.canceled.keys() == [2] and is_about(outcome.canceled[2], 11_400ms)

  alone = sync_from_source(large_shapes([1000]), Conditions { faults: [:none_at_all, :hangs] })
  expect alone.canceled[1] == outcome.canceled[2]
}

test "more cores are used at once, and fewer stop no running build" {
  // The change comes after the plan and the first orders have arrived.
  (core_count, change) = each<(CoreCount, (u8, Change))>((1, (3, :cores(4))), (4, (5, :cores(1))))
  conditions = Conditions { core_count, changes: [change] }
  outcome = sync_from_source(large_shapes(List.filled(4, 2000)), conditions)
  expect outcome.plan_count == 2 and outcome.built.size == 4 and is_about(outcome.took, 2s)
}

test "the link and eight cores share a level's hulls" {
  files = List.filled_by(128, id => {
    if id < 64 { source(id, 100_000) } else { derived(id, 2_000_000, 400, [id - 64]) }
  })

  wanted: List<FileId> = List.filled_by(64, at => 64 + at)
  (core_count, estimate, limit) = each((1, 8810ms, 9100ms), (8, 2850ms, 3200ms))
  conditions = Conditions { link_speed: 10_000_000, core_count }

  outcome = sync(files, wanted, conditions, said_link_speed: 10_000_000)
  expect outcome.first_estimate == estimate and outcome.took < limit and outcome.canceled.is_empty()
}

test "eight cores come near one that's eight times as fast" {
  var rng = random.new(u64(each(0..3)))
  files = List.filled_by(320, id => {
    if id < 160 { return source(id, 1000 + rng.below(10_000)) }
    derived(id, 50_000 + rng.below(150_000), 100 + rng.below(600), [id - 160])
  })

  eight = sync_from_source(files, Conditions { core_count: 8 })
  fast = sync_from_source(files, Conditions { changes: [(0, :speed(800))] })
  expect eight.took < fast.took * 11 / 10 and eight.plan_count == 1
}

// The files of `with_level` in scenes/wants.tests. The source s is held.
type LevelFile = s | m | n | a | b | c | d | e | f | g

fn LevelFile.published(self) -> File {
  match self {
    :s => source(Int(self), 1)
    :m | :n => source(Int(self), 1_000_000)
    :a | :b => @built_from(:s, 2000)
    :c | :d => @built_from(:m, 1000)
    :e => @built_from(:n, 1000)
    :f => @built_from(:s, 1000)
    :g => @built_from(:f, 1000)
  }
}

fn LevelFile.built_from(self, input: LevelFile, work: Work) -> File {
  derived(Int(self), 10_000_000, work, [Int(input)])
}

// Asks for the first file, and for the others after this many steps.
fn sync_level(first: LevelFile, steps: u8, later: [LevelFile], core_count: CoreCount) -> Outcome {
  var conditions = Conditions { core_count }
  for at, file in later {
    conditions.changes.push((if at == 0 { steps } else { 0 }, :want(u8(Int(file)))))
  }

  wanted: List<FileId> = [Int(first)]
  sync_from_source(LevelFile.all.map(file => file.published()), conditions, wanted)
}

test "a file that's asked for partway only adds its own work" {
  // Each is asked for once the first order to build has arrived.
  (outcome, time, build_count) = each(
    (sync_level(:a, 2, [:b], 1), 4s, 2),
    (sync_level(:a, 2, [:b], 2), 2s, 2),
    (sync_level(:c, 19, [:d, :m], 1), 3s, 2),
    (sync_level(:g, 2, [:f], 1), 2s, 2),
    (sync_level(:a, 2, [:m], 1), 2s, 1),
  )

  expect is_about(outcome.took, time) and outcome.built.size == build_count
  expect outcome.plan_count == 2 and outcome.canceled.is_empty()
}

// Sizes and works come in whole seconds, so that there are many ties.
fn round_catalog(edit rng: random.Rng, count: Size) -> Catalog {
  Catalog.new(List.filled_by(count, id => {
    size = 1_000_000 * (1 + rng.below(4))
    if id < 2 { return source(id, size / 2) }
    inputs: List<FileId> = List.filled_by(rng.below(2), _ => rng.below(id))
    derived(id, size, 1000 * (1 + rng.below(3)), inputs)
  }))
}

test "asking for a file only cancels a build for a plan that's quicker than carrying on" {
  (core_count, file_count) = each((1, 8), (1, 30), (3, 30))
  var cancel_count = 0
  for seed in 0..200 {
    var rng = random.new(u64(seed))
    catalog = round_catalog(edit rng, file_count)
    wanted: List<FileId> = List.filled_by(file_count / 2, _ => rng.below(file_count))
    request = Request {
      link_speed: 1_000_000,
      build_speed: 100,
      core_count,
      wanted: Set.of(wanted),
    }

    var session = Session.new(catalog, request)
    _ = session.plan_and_order(catalog)
    earlier_builds = copy session.processor.backlog.planned
    _ = session.receive(catalog, :want(rng.below(file_count)))
    if not session.is_plan_due(Clock.monotonic()) { continue }

    outlook = session.outlook(catalog, Clock.monotonic())
    plan = planner.choose(outlook.problem)
    if session.follow(catalog, outlook, plan, Clock.monotonic()).size == 1 { continue }
    cancel_count += 1
    carrying_on = arrange(outlook.problem, outlook.files.map(id => earlier_builds.has(id)))
    expect finish_time(outlook.problem, carrying_on) is some(time) and plan.time < time
  }

  expect cancel_count > 0
}

test "a tie with downloading everything only spares a build in the plan that follows a want" {
  catalog = Catalog.new([derived(0, 4_000_000, 2000, []), source(1, 0)])
  request = Request { link_speed: 1_000_000, build_speed: 100, wanted: Set.of([0]) }
  var session = Session.new(catalog, request)
  expect session.plan_and_order(catalog) == [:build(0)]

  _ = session.receive(catalog, :link(2_000_000))
  if each(false, true) {
    _ = session.receive(catalog, :want(1))
    expect session.plan_and_order(catalog) == [:send(Piece { file: 1, index: 0 })]
    expect session.inventory.stage(0) is :building
  }

  _ = session.plan_and_order(catalog)
  expect session.inventory.stage(0) is :download_only
}

// A level, and small files that each take 1.1 s to build in place of 0.1 s, as on a cold start.
fn sync_after_cold_start(level: File, fault: Fault, small_count: Size) -> Outcome {
  var files: List<File> = [source(0, 1), level], faults: List<Fault> = [:none_at_all, fault]
  for at in 0..small_count {
    files.push(derived(2 + at, 1_000_000, 100, [0]))
    faults.push(:slow(11))
  }

  sync_from_source(files, Conditions { faults, core_count: 1 + small_count })
}

test "a delay in small builds doesn't cancel a long one that's on time" {
  (size, work, small_count) = each((150_000_000, 20_000, 3), (10_000_000, 4000, 1))
  outcome = sync_after_cold_start(derived(1, size, work, [0]), :none_at_all, small_count)
  expect outcome.first_estimate == work * 1ms and is_about(outcome.took, work * 1ms)
  expect outcome.canceled.is_empty() and outcome.built.size == 1 + small_count
}

test "the long one is still canceled if it hangs, but not before it's late" {
  outcome = sync_after_cold_start(derived(1, 10_000_000, 4000, [0]), :hangs, 1)
  expect outcome.built.keys() == [2] and outcome.canceled.keys() == [1]
  expect is_about(outcome.canceled[1], 13_500ms) and is_about(outcome.took, 23_500ms)
}

// Builds keep ending and being canceled while pieces are on their way, so some start before the
// server can time them, and it hears of several at once.
test "no build that's on time is expected to take longer because of the others" (seed: u64) {
  var rng = random.new(seed)
  files = List.filled_by(40, id => {
    if id == 0 { return source(0, 1) }
    work = if rng.below(3) == 0 { 1 + rng.below(20_000) } else { 1 + rng.below(500) }
    derived(id, 1 + rng.below(100 * work), work, [0])
  })

  kinds: List<Fault> = [:slow(3), :slow(11), :slow(0), :hangs]
  conditions = Conditions {
    faults: List.filled_by(40, _ => kinds.get(rng.below(10)) else :none_at_all),
    changes: [(0, :link(10_000)), (u8(rng.below(100)), :speed(50 + rng.below(100)))],
    core_count: 2 + rng.below(4),
    planning_time: 1ms * rng.below(500),
    report_delay: 1ms * rng.below(300),
  }

  _ = sync_from_source(files, conditions)
}

// Wants these files, whose only input is held. The link is as fast as it's said to be.
fn sync_independent(
  shapes: [(Size, Work)],
  link_speed: LinkSpeed,
  core_count: CoreCount,
  speed: BuildSpeed = 100,
  report_delay: Duration = 0s,
) -> Outcome {
  conditions = Conditions { link_speed, build_speed: max(speed, 1), core_count, report_delay }
  files = source_and_shapes(shapes)
  sync_from_source(files, conditions, said_link_speed: link_speed, said_build_speed: speed)
}

test "a slow link and the processor are busy together" {
  (count, size, work, link_speed, core_count, estimate, build_count) = each(
    (180, 5000, 1000, 10_000, 1, 60s, 60),
    (1500, 100_000, 500, 50_000, 8, 91s, 1455),
    (1200, 20_000, 200, 100_000, 1, 120s, 600),
  )

  outcome = sync_independent(List<(Size, Work)>.filled(count, (size, work)), link_speed, core_count)
  expect outcome.first_estimate == estimate and outcome.built.size == build_count
  expect outcome.took < estimate + 1s
}

test "downloading alone keeps a slow link busy, even over a long round trip" {
  shapes = List<(Size, Work)>.filled(180, (5000, 1000))
  report_delay = each(0s, 5s)
  outcome = sync_independent(shapes, 10_000, 1, 0, report_delay)
  expect outcome.first_estimate == 90s and is_about(outcome.took, 90s + report_delay)
}

// There's over a minute of work, in anything from one build for each core to thousands.
test "a plan whose inputs are held ends within a tenth over its estimate" (seed: u64) {
  set_time_limit(120s)
  var rng = random.new(seed)
  link_speed = (10_000 + rng.below(10_000)) << rng.below(8)
  core_count = 1 << rng.below(9)
  count = min(core_count << rng.below(12), 2000) + rng.below(3 * core_count)
  (work, spread) = (150_000 * core_count / count, rng.below(4))
  size = link_speed * (150 << rng.below(4)) / count
  shapes = List<(Size, Work)>.filled_by(count + 1, _ => {
    (size + rng.below(1 + size * spread), 1 + work - rng.below(1 + work * spread / 3))
  })

  outcome = sync_independent(shapes, link_speed, core_count, report_delay: 1ms * rng.below(100))
  expect outcome.plan_count == 1
  expect outcome.took <= max(outcome.first_estimate, 60s) * 11 / 10
}

test "and so does one whose builds are so short that hundreds end while a piece arrives" {
  outcome = sync_independent(List<(Size, Work)>.filled(5000, (1000, 20)), 10_000, 1)
  expect outcome.first_estimate >= 60s and outcome.took <= outcome.first_estimate * 11 / 10
}

test "orders that go ahead of a piece leave time to answer it, even if the first build hangs" {
  inputs = List<FileId>.filled(each(1, 10, 500), 0)
  catalog = Catalog.new(List.filled_by(20_001, id => {
    if id == 0 {
      source(0, 1)
    } else {
      derived(id, 1000, if id > 5000 { 1 } else { 100 }, inputs)
    }
  }))

  var request = Request { link_speed: 10_000, build_speed: 100, core_count: each(1, 8) }
  request.held[0] = file_checksum(0)
  for id in 1..catalog.files.size { request.wanted.add(id) }

  var session = Session.new(catalog, request), size = 0
  orders = session.plan_and_order(catalog)
  for order in orders {
    if order is :build(id) { size += messages.build_line(catalog, id).size }
  }

  expect orders.first() is some(:build(_)) and orders.last() is some(:send(_))
  expect size < 31 * 10_000
}
