// Runs whole sessions against a simulated workstation. It keeps the checksum of everything on its
// disk, and checks every order and notice against that.
import ../catalog { Catalog, File, FileId }
import ../catalogs { file_checksum, piece_checksum, wrong_checksum }
import ../link { LinkSpeed, Piece }
import ../messages { Notice, Refusal, Report }
import ../pace { BuildSpeed }
import ../planner
import ../processor { Processor }
import ../schedule { Micros }
import ../session { Order, Request, Session }
import ./conditions { Conditions, Drive }

// Something that the server has sent.
type Message = order(Order) | notice(Notice)

data RunningBuild { file: FileId, ends_at: MonotonicTime, took: Duration }

type Workstation {
  conditions: Conditions,
  disk: Drive,
  asked_for: Set<FileId>,
  promised: Set<FileId> = Set(),  // those that were in this session's request, or have been added
  said_link_speed: LinkSpeed = 1_000_000,
  said_build_speed: BuildSpeed = 100,
  steps_since_change: Size = 0,
  kept_pieces: Set<Piece> = Set(),  // those that this session has no reason to send
  now: MonotonicTime,
  wire: Deque<(MonotonicTime, Message)> = Deque(),  // each with the time that it arrives
  reports: Deque<(MonotonicTime, Report)> = Deque(),
  link_free_at: MonotonicTime,
  queue: Deque<FileId> = Deque(),
  running: List<RunningBuild> = [],
  ordered: Set<FileId> = Set(),
  start_times: Map<FileId, MonotonicTime> = Map(),
  times_left: Map<FileId, Micros> = Map(),  // what the server last expected of each running build
  accepted: Map<FileId, MonotonicTime> = Map(),
  canceled: Map<FileId, MonotonicTime> = Map(),
  estimates: List<Duration> = [],
  is_done: Bool = false,
  has_lowered_cores: Bool = false,
}

const latency = 5ms

fn Workstation.transmit(edit self, message: Message, size: Size) {
  @link_free_at = max(@link_free_at, @now) + 1s * size / @conditions.link_speed
  @wire.push_back((@link_free_at + latency, message))
}

fn Workstation.report(edit self, report: Report) {
  @reports.push_back((@now + @conditions.report_delay, report))
}

fn Workstation.take_notice(edit self, catalog: Catalog, notice: Notice) {
  match notice {
    :plan(time, download_only_time, _, _) => {
      expect time <= download_only_time
      @estimates.push(time * 1us)
    }
    :added(id) => _ = @promised.add(id)
    :complete(id) => {
      for index in 0..catalog.files[id].piece_checksums.size {
        expect @disk.is_intact(Piece { file: id, index })
        @disk.pieces.swap_remove(Piece { file: id, index })
      }

      expect not @disk.is_good(id)
      @disk.placed[id] = file_checksum(id)
    }
    :accept(id) => {
      expect @disk.outputs.swap_remove(id) == file_checksum(id) and not @disk.is_good(id)
      @disk.placed[id] = file_checksum(id)
      @accepted[id] = @now
    }
    :reject(id) => expect @ordered.has(id) and @disk.outputs.swap_remove(id) != file_checksum(id)
    :cancel(id) => {
      expect @ordered.has(id) and not @disk.is_good(id)
      @canceled[id] = @now
      @queue.retain(queued => queued != id)
      @running.retain(build => build.file != id)
      @disk.outputs.swap_remove(id)
    }
  }
}

fn Workstation.take_order(edit self, catalog: Catalog, order: Order) {
  match order {
    :build(id) => {
      expect catalog.recipe(id).inputs.all(input => @disk.is_good(input))
      expect not @disk.is_good(id) and @ordered.add(id)
      @queue.push_back(id)
      @start_builds(catalog)
    }
    :send(piece) => @save_piece(piece)
    :done => {
      expect @promised.all(id => @disk.is_good(id))
      @is_done = true
    }
  }
}

// A damaged copy overwrites an intact one, as it would on a real disk.
fn Workstation.save_piece(edit self, piece: Piece) {
  expect not @disk.is_good(piece.file) and not @kept_pieces.has(piece)
  var checksum = piece_checksum(piece.file, piece.index)
  if @conditions.damage.get(piece) is some(count) and count > 0 {
    @conditions.damage[piece] = count - 1
    checksum = wrong_checksum
  }

  is_next = piece.index == 0 or @kept_pieces.has(Piece { ..piece, index: piece.index - 1 })
  if is_next and checksum != wrong_checksum { @kept_pieces.add(piece) }
  @disk.pieces[piece] = checksum
  @report(:got(piece, checksum))
}

fn Workstation.start_builds(edit self, catalog: Catalog) {
  while @running.size < @conditions.core_count and @queue.pop_front() is some(file) {
    @start_build(catalog, file)
  }
}

fn Workstation.start_build(edit self, catalog: Catalog, file: FileId) {
  @start_times[file] = @now
  usual = 100ms * catalog.recipe(file).work / @conditions.build_speed
  took = match @conditions.fault_of(file) {
    :slow(factor) => usual * Int(factor)
    :hangs => 24h * 3650
    else => usual
  }

  @running.push(RunningBuild { file, ends_at: @now + took, took })
  @running.sort_by(build => build.ends_at)
}

fn Workstation.finish_build(edit self) {
  build = @running.remove(0)
  fault = @conditions.fault_of(build.file)
  if fault is :crashes { return @report(:failed(build.file)) }
  checksum = if fault is :wrong { wrong_checksum } else { file_checksum(build.file) }
  @disk.outputs[build.file] = checksum
  @report(:built(build.file, checksum, build.took))
}

// Moves on to the next thing that happens, or to the time that the server wakes.
fn Workstation.step(edit self, catalog: Catalog, wake_at: MonotonicTime) {
  @start_builds(catalog)
  arrives_at = @wire.first()?.0 else MonotonicTime.distant_future()
  ends_at = @running.first()?.ends_at else MonotonicTime.distant_future()
  heard_at = @reports.first()?.0 else MonotonicTime.distant_future()
  next_at = min(min(wake_at, heard_at), min(arrives_at, ends_at))
  expect next_at - @now < 24h * 365  // Otherwise the session is stuck.
  if @running.is_empty() and @wire.is_empty() and @reports.is_empty() { expect wake_at <= @now }
  @now = max(@now, next_at)

  if ends_at <= @now { return @finish_build() }
  if arrives_at > @now { return }
  match (@wire.pop_front() else return).1 {
    :order(order) => @take_order(catalog, order)
    :notice(notice) => @take_notice(catalog, notice)
  }
}

// Returns a report that has reached the server.
fn Workstation.next_report(edit self) -> Report? {
  if (try @reports.first()).0 > @now { return none }
  @reports.pop_front()?.1
}

// Returns false if the change is to drop the connection.
fn Workstation.make_due_change(edit self, catalog: Catalog) -> Bool {
  (gap, change) = @conditions.changes.first() else return true
  @steps_since_change += 1
  if @steps_since_change <= gap { return true }

  @steps_since_change = 0
  match change {
    :link(speed) => {
      (@said_link_speed, @conditions.link_speed) = (speed, speed)
      @report(:link(speed))
    }
    :speed(speed) => {
      (@said_build_speed, @conditions.build_speed) = (speed, max(speed, 1))
      @report(:speed(speed))
    }
    :cores(count) => {
      if count < @conditions.core_count { @has_lowered_cores = true }
      @conditions.core_count = count
      @report(:cores(count))
    }
    :want(choice) if not catalog.files.is_empty() => {
      id = Int(choice) % catalog.files.size
      @asked_for.add(id)
      @report(:want(id))
    }
    :want(_) | :reconnect => {}
  }

  @conditions.changes.remove(0).1 is not :reconnect
}

// Forgets any earlier session, and says what's on the drive.
fn Workstation.request(edit self, catalog: Catalog) -> Request {
  (@wire, @reports, @link_free_at) = (Deque(), Deque(), @now)
  (@queue, @running, @ordered, @disk.outputs) = (Deque(), [], Set(), Map())
  (@start_times, @times_left, @kept_pieces, @has_lowered_cores) = (Map(), Map(), Set(), false)
  (@promised, @is_done) = (@asked_for, false)

  var request = Request {
    link_speed: @said_link_speed,
    build_speed: @said_build_speed,
    core_count: @conditions.core_count,
    held: @disk.placed,
    wanted: @asked_for,
  }

  for id, file in catalog.files {
    var is_intact_so_far = true
    for index in 0..file.piece_checksums.size {
      piece = Piece { file: id, index }
      if @disk.pieces.get(piece) is some(checksum) { request.add_part(catalog, piece, checksum) }
      is_intact_so_far = is_intact_so_far and @disk.is_intact(piece)
      if is_intact_so_far and index + 1 < file.piece_checksums.size { @kept_pieces.add(piece) }
    }
  }

  request
}

// How many microseconds it would take to download every wanted file that isn't in place.
fn Workstation.time_to_download(self, catalog: Catalog, wanted: [FileId], speed: LinkSpeed) -> Int {
  missing = wanted.filter(id => not @disk.is_good(id))
  missing.sum(id => (catalog.files[id].size * 1_000_000).ceil_div(speed))
}

// A build can't be late before the workstation has begun it, and its wait isn't counted.
fn Workstation.check_late_builds(self, catalog: Catalog, processor: Processor) {
  // An order may cross with a lower `cores`. The server only allows a second for that (README.md).
  round_trip = latency + @conditions.planning_time + @conditions.report_delay
  if @has_lowered_cores and round_trip >= 1s { return }
  margin = if @has_lowered_cores { round_trip } else { latency + @conditions.planning_time }
  for id in processor.jobs.files() {
    if not processor.timing.is_late(id) { continue }
    timed = (processor.timing.time_left(id, catalog.recipe(id).work, @now) else 0) * 1us
    expect @start_times.get(id) is some(started_at) and timed <= @now - started_at + margin
  }
}

// Until a running build is late, only a `speed` line can raise the time that it's expected to need.
// That holds from when the server has heard all that the workstation said before it started.
fn Workstation.check_running_builds(edit self, catalog: Catalog, session: Session) {
  if @running.is_empty() or @has_lowered_cores { return }
  var processor = copy session.processor
  _ = processor.check_timers(@now)
  heard_until = (@reports.first()?.0 else MonotonicTime.distant_future()) - @conditions.report_delay
  for RunningBuild { file, .. } in @running {
    if @start_times[file] >= heard_until or processor.timing.is_late(file) { continue }
    if session.inventory.stage(file) is not :building { continue }
    time_left = processor.timing.time_left(file, catalog.recipe(file).work, @now) else continue
    expect time_left <= (@times_left.get(file) else time_left)
    @times_left[file] = time_left
  }
}

// No core lacks an order while one of the plan's builds could have it.
fn Session.expect_no_idle_core(self, catalog: Catalog, planned: [FileId]) {
  ordered = @processor.jobs.files()
  expect Set.of(ordered).size == ordered.size
    and ordered.all(id => @inventory.stage(id) is :building)
  if @processor.speed() == 0 or ordered.size >= @processor.core_count { return }
  for id in planned {
    if @inventory.stage(id) is :missing and not @inventory.is_given_up(id) {
      expect not catalog.recipe(id).inputs.all(input => @inventory.has(input))
    }
  }
}

// Plays the server's part, as talk does, until the workstation is done or drops the connection.
fn Workstation.connect(edit self, catalog: Catalog) {
  var session = Session.new(catalog, @request(catalog)), wanted = @asked_for.keys()
  var heard_link_speed = @said_link_speed, has_ended = false, given_up = Set<FileId>()
  var planned = List<FileId>()
  while not @is_done and @make_due_change(catalog) {
    if not has_ended and session.is_plan_due(@now) {
      @check_late_builds(catalog, session.processor)
      outlook = session.outlook(catalog, @now)
      @now += @conditions.planning_time
      plan = planner.choose(outlook.problem)
      planned = plan.schedule.builds.map(item => outlook.files[item])
      for notice in session.follow(catalog, outlook, plan, @now) {
        if notice is :plan(_, download_only_time, _, _) {
          expect download_only_time <= @time_to_download(catalog, wanted, heard_link_speed)
        }

        @transmit(:notice(notice), 0)
      }
    }

    while not has_ended and session.next_order(catalog) is some(order) {
      if order is :send(piece) and @conditions.unreadable.has(piece) {
        @conditions.unreadable.swap_remove(piece)  // It's put right, but too late for this session.
        notice = session.withdraw(catalog, piece)
        expect given_up.add(piece.file) and notice is none
        continue
      }

      if order is :send(Piece { file, .. }) | :build(file) { expect not given_up.has(file) }
      @transmit(:order(order), if order is :send(piece) { piece.size(catalog) } else { 0 })
      has_ended = order is :done
    }

    session.expect_no_idle_core(catalog, planned)
    wake_at = if has_ended { MonotonicTime.distant_future() } else { session.begin_waiting(@now) }
    @step(catalog, wake_at)
    loop {
      @check_running_builds(catalog, session)
      report = @next_report() else break
      if report is :speed(_) { @times_left = Map() }
      if report is :link(speed) { heard_link_speed = speed }
      if report is :want(id) {
        if has_ended { continue }
        wanted.push_unique(id)
        @transmit(:notice(:added(id)), 0)
      }

      notice = session.receive(catalog, report) else continue
      if notice is :complete(id) | :accept(id) { expect not given_up.has(id) }
      @transmit(:notice(notice), 0)
    }
  }
}

// The files that were built or canceled come with how long after the start that was.
pub data Outcome {
  took: Duration,
  first_estimate: Duration,
  plan_count: Size,
  built: Map<FileId, Duration>,
  canceled: Map<FileId, Duration>,
}

pub fn sync(
  take files: List<File>,
  wanted: [FileId],
  take conditions: Conditions,
  take disk: Drive = Drive {},
  said_link_speed: LinkSpeed = 1_000_000,
  said_build_speed: BuildSpeed = 100,
) -> Outcome {
  began = Clock.monotonic()
  var station = Workstation {
    conditions,
    disk,
    asked_for: Set.of(wanted),
    said_link_speed,
    said_build_speed,
    now: began,
    link_free_at: began,
  }

  // It connects again for a file that it asked for too late. If one that it asked for partway
  // really can't be downloaded, it connects again and does without.
  catalog = Catalog.new(files)
  while not (station.is_done and station.promised.has_all(station.asked_for)) {
    station.connect(catalog) catch Refusal(refusal) {
      (:damaged(id) | :unavailable(id)) = refusal else fail refusal
      if wanted.has(id) { fail refusal }
      expect conditions.can_cause(refusal) and station.asked_for.swap_remove(id)
    }
  }

  expect wanted.all(id => station.disk.is_good(id))
  expect station.running.is_empty() and station.queue.is_empty()
  Outcome {
    took: station.now - began,
    first_estimate: station.estimates[0],
    plan_count: station.estimates.size,
    built: Map.of_pairs(station.accepted.map((id, time) => (id, time - began))),
    canceled: Map.of_pairs(station.canceled.map((id, time) => (id, time - began))),
  }
}

// Holds the first file, which is a source. By default it wants each file that has a recipe.
pub fn sync_from_source(
  take files: List<File>,
  take conditions: Conditions,
  wanted: List<FileId>? = none,
  said_link_speed: LinkSpeed = 1_000_000,
  said_build_speed: BuildSpeed = 100,
) -> Outcome {
  all: List<FileId> = List.filled_by(files.size, id => id)
  asked_for = wanted else all.filter(id => files[id].recipe is not none)
  disk = Drive { placed: Map.of_pairs([(0, file_checksum(0))]) }
  sync(files, asked_for, conditions, disk, said_link_speed, said_build_speed)
}

pub fn is_about(time: Duration, expected: Duration) -> Bool { (time - expected).abs() < 100ms }
