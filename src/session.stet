// Takes one workstation from its request until it has every file. It does no input or output, so
// that tests can drive it directly.
part replanning, progress

import ./backlog { is_blocked_on, is_candidate }
import ./catalog { Catalog, Checksum, FileId }
import ./inventory {
  DownloadFailure, Inventory, has_all_inputs, keeps_piece_counts, only_moves_forward,
}
import ./jobs { Job, has_orders_within, is_ordered }
import ./link {
  Link, LinkSpeed, Piece, carries, has_true_window, is_latest, is_queued, max_pieces_in_flight,
  passes_over, pieces_sent, transfer_time, unsent_time,
}
import ./messages { Notice, Refusal, Report, size_of_build_line }
import ./pace { BuildSpeed }
import ./planner { Plan, solves }
import ./processor { Processor, can_time_build, has_free_core, has_nothing_to_start, is_surplus }
import ./schedule { CoreCount, Item, ItemId, Micros, Problem, Turn, can_start }
import ./timing { expects_no_longer }

// A file can't be downloaded once the same piece has arrived damaged this many times.
const max_damage_count = 5

// After a plan, the next one waits this many times as long as it took to make, so that a run of bad
// builds can't leave a large session doing nothing but planning. It only waits while there's work.
const rest_per_plan = 10

pub data Request {
  link_speed: LinkSpeed? = none,
  build_speed: BuildSpeed = 0,
  core_count: CoreCount = 1,
  held: Map<FileId, Checksum> = Map(),
  parts: Map<FileId, List<Checksum>> = Map(),  // the first pieces of unfinished downloads
  wanted: Set<FileId> = Set(),
}

pub spec fn reported_part(request: Request, id: FileId, index: Int) -> Checksum? {
  (try request.parts.get(id)).get(index)
}

// Ignores a piece that's out of order, or past the end of its file.
pub fn Request.add_part(edit self, catalog: Catalog, piece: Piece, checksum: Checksum) {
  // No other piece's checksum is added or changed.
  claim every id: FileId {
    every index: Size {
      reported_part(self, id, index) == reported_part(old self, id, index)
        or (id == piece.file
          and index == piece.index
          and reported_part(self, id, index) == checksum)
    }
  }

  if piece.index >= catalog.files[piece.file].piece_checksums.size { return }
  edit checksums = @parts.get_or_insert(piece.file, [])
  if piece.index == checksums.size { checksums.push(checksum) }
}

pub type Session {
  pub readonly wanted: Set<FileId>,
  pub readonly inventory: Inventory,
  link: Link,
  pub readonly processor: Processor,
  damage_counts: Map<FileId, Size> = Map(),  // for each file's first unconfirmed piece
  needs_plan: Bool = true,
  spares_builds: Bool = false,  // The next plan does, since it follows a `want` (see Problem).
  next_plan_at: MonotonicTime = MonotonicTime.distant_past(),
}
  claim every method { only_moves_forward(old @inventory, @inventory) }

  // Only the workstation can change what's wanted.
  claim every method except [receive, receive_want] { identical(@wanted, old @wanted) }

  // A wanted file is never given up.
  claim every id in @wanted { not @inventory.is_given_up(id) }

  // Only a new plan changes what's to be downloaded and built.
  claim every method except [follow] {
    @link.planned == old @link.planned
      and @processor.backlog.planned == old @processor.backlog.planned
  }

  // Every build in progress is one of the processor's jobs, and is in the latest plan.
  claim every id: FileId {
    if @inventory.stage(id) is :building {
      is_ordered(@processor.jobs, id) and @processor.backlog.planned.has(id)
    }
  }

  // The link's speed and the number of cores are always what the workstation last said.
  claim every method except [receive] {
    @link.speed == old @link.speed and @processor.core_count == old @processor.core_count
  }

  // Only a `speed` line can put off when a running build is expected to end.
  claim every method except [receive] {
    expects_no_longer(old @processor.timing, @processor.timing)
  }

  // Only a report from the workstation can verify a file or confirm a piece.
  claim every method except [receive, receive_build, receive_piece] {
    keeps_piece_counts(old @inventory, @inventory)
      and every id: FileId { @inventory.has(id) == (old @inventory).has(id) }
  }

// The report has the checksum of the file's first unconfirmed piece.
spec fn confirms_piece(report: Report, catalog: Catalog, before: Inventory, id: FileId) -> Bool {
  report is :got(piece, checksum)
    and piece.file == id
    and not before.has(id)
    and not before.is_given_up(id)
    and piece.index == before.confirmed_pieces(id)
    and catalog.files.get(id) is some(file)
    and file.piece_checksums.get(piece.index) == checksum
}

// That piece is the file's last.
spec fn ends_download(report: Report, catalog: Catalog, before: Inventory, id: FileId) -> Bool {
  confirms_piece(report, catalog, before, id)
    and before.confirmed_pieces(id) + 1 == catalog.files[id].piece_checksums.size
}

// The report has the checksum of a file that's being built.
spec fn confirms_build(report: Report, catalog: Catalog, before: Inventory, id: FileId) -> Bool {
  report is :built(built, checksum, _)
    and built == id
    and before.stage(id) is :building
    and catalog.files.get(id)?.checksum == checksum
}

// The file that a report says has been built, or has failed to build.
spec fn ended_build(report: Report) -> FileId? {
  match report {
    :built(id, _, _) | :failed(id) => id
    :got(_, _) | :link(_) | :speed(_) | :cores(_) | :want(_) => none
  }
}

spec fn holds_match(request: Request, catalog: Catalog, id: FileId) -> Bool {
  catalog.files.get(id) is some(file) and request.held.get(id) == file.checksum
}

// Just the files that are held with the right checksum are verified.
spec fn has_held_files(inventory: Inventory, catalog: Catalog, request: Request) -> Bool {
  every id: FileId {
    inventory.stage(id) == if holds_match(request, catalog, id) { :held } else { :missing }
  }
}

// Each confirmed piece was reported with the right checksum, and isn't its file's last.
spec fn has_only_kept_pieces(inventory: Inventory, catalog: Catalog, request: Request) -> Bool {
  every id: FileId {
    every index in 0..inventory.confirmed_pieces(id) {
      catalog.files.get(id) is some(file)
        and index < file.piece_checksums.size - 1
        and reported_part(request, id, index) == file.piece_checksums[index]
    }
  }
}

pub fn Session.new(catalog: Catalog, request: Request) -> Session fails Refusal {
  claim fails == (request.link_speed is none)
  claim if succeeds { result.wanted == request.wanted }
  claim if succeeds { has_held_files(result.inventory, catalog, request) }
  claim if succeeds { has_only_kept_pieces(result.inventory, catalog, request) }
  claim if succeeds { result.link.speed == request.link_speed }
  claim if succeeds { result.processor.core_count == request.core_count }
  claim if succeeds { is_on_track(result, catalog) }

  // Each download starts from its first unconfirmed piece.
  claim if succeeds {
    every id: FileId {
      result.link.sent_pieces(id) == result.inventory.confirmed_pieces(id)
    }
  }

  var link = Link.new(request.link_speed else fail :no_link_speed)
  var inventory = Inventory.new()
  for id, checksum in request.held {
    invariant every other: FileId {
      inventory.stage(other)
        == if holds_match(request, catalog, other) and not _rest.has(other) {
          :held
        } else {
          :missing
        }
    }

    invariant every other: FileId { inventory.confirmed_pieces(other) == 0 }

    inventory.hold(catalog, id, checksum)
  }

  for id, checksums in request.parts {
    invariant has_held_files(inventory, catalog, request)
    invariant has_only_kept_pieces(inventory, catalog, request)
    invariant every other: FileId { link.sent_pieces(other) == inventory.confirmed_pieces(other) }

    // A file's last piece is always sent, since only its answer brings the `complete` that puts
    // the file in place.
    for index, checksum in checksums.first_items(catalog.files[id].piece_checksums.size - 1) {
      invariant has_held_files(inventory, catalog, request)
      invariant has_only_kept_pieces(inventory, catalog, request)
      invariant every other: FileId {
        other == id or link.sent_pieces(other) == inventory.confirmed_pieces(other)
      }

      _ = inventory.confirm_piece(catalog, id, index, checksum)
    }

    link.continue_from(Piece { file: id, index: inventory.confirmed_pieces(id) })
  }

  processor = Processor.new(request.build_speed, request.core_count)
  Session { wanted: request.wanted, inventory, link, processor }
}

// Checks on the running builds, and returns whether it's time for a new plan.
pub fn Session.is_plan_due(edit self, now: MonotonicTime) -> Bool {
  if @processor.check_timers(now) { @needs_plan = true }
  @needs_plan and now >= @next_plan_at
}

// Call this once the orders have gone out. It returns when a plan may be due, if no report comes.
pub fn Session.begin_waiting(edit self, now: MonotonicTime) -> MonotonicTime {
  proved require has_reason_to_wait(self) and has_nothing_to_start(@processor)

  // Unless a piece is to be answered, the wait ends for a new plan or to check on a build.
  claim @unanswered_count() > 0
    or (@needs_plan and result <= @next_plan_at)
    or (@processor.timing.next_check() is some(check_at) and result <= check_at)

  // The workstation is never kept waiting with neither a piece nor a build to get on with.
  claim if @link.is_quiet() and @processor.is_idle() { result <= now }

  if @link.is_quiet() and @processor.is_idle() { @next_plan_at = now }
  @processor.start_timers(@link.total_answered, now)
  never_due = MonotonicTime.distant_future()
  min(
    @processor.timing.next_check() else never_due,
    if @needs_plan { @next_plan_at } else { never_due },
  )
}

pub fn Session.unanswered_count(self) -> Size { @link.in_flight_count() }

pub fn Session.max_reports_owed(self) -> Size {
  max_pieces_in_flight + @processor.max_reports_owed()
}

pub type Order = build(FileId) | send(Piece) | done

// Returns none when there's nothing to do until the workstation reports.
pub fn Session.next_order(edit self, catalog: Catalog) -> Order? {
  claim if result is some(:build(id)) {
    (old @inventory).stage(id) is :missing and has_all_inputs(old @inventory, catalog, id)
  }

  // Nothing is built or sent unless the latest plan has it.
  claim if result is some(:build(id)) { @processor.backlog.planned.has(id) }
  claim if result is some(:send(piece)) { @link.planned.has(piece.file) }

  // A file that was given up is neither built nor sent.
  claim if result is some(:build(id)) { not @inventory.is_given_up(id) }
  claim if is_on_track(old self, catalog) and result is some(:send(piece)) {
    not @inventory.is_given_up(piece.file) and can_withdraw(self, piece)
  }

  claim if result is some(:done) {
    @link.is_quiet() and every id in @wanted { @inventory.has(id) }
  }

  claim if is_on_track(old self, catalog) { is_on_track(self, catalog) }
  claim if is_on_track(old self, catalog) and result is none { has_reason_to_wait(self) }
  claim if result is not some(:build(_)) { has_nothing_to_start(@processor) }
  claim if is_on_track(old self, catalog) and result is not some(:build(_)) {
    keeps_cores_busy(self, catalog)
  }

  // Builds go first, so that their orders don't wait behind more pieces.
  if @start_next_build(catalog) is some(id) { return :build(id) }
  if @link.next_piece(catalog) is some(piece) { return :send(piece) }

  prove if is_on_track(old self, catalog) and not has_reason_to_wait(self) {
    every id in @wanted { @inventory.has(id) }
  } by {
    prove every id in @wanted { @inventory.has(id) } by { has_arrived(self, catalog, id) }
  }

  if @link.is_quiet() and @wanted.all(id => @inventory.has(id)) { :done } else { none }
}

fn Session.start_next_build(edit self, catalog: Catalog) -> FileId? {
  claim if result is some(id) {
    (old @inventory).stage(id) is :missing
      and has_all_inputs(old @inventory, catalog, id)
      and not @inventory.is_given_up(id)
      and @processor.backlog.planned.has(id)
  }

  claim if is_on_track(old self, catalog) { is_on_track(self, catalog) }
  claim if result is none { has_nothing_to_start(@processor) }

  while @processor.next_candidate(catalog, @link) is some(candidate) {
    invariant every other: FileId { @inventory.stage(other) == (old @inventory).stage(other) }
    invariant if is_on_track(old self, catalog) { is_on_track(self, catalog) }

    id = candidate.file
    match @inventory.start_build(catalog, id) {
      :started => {
        @processor.add_job(Job {
          file: id,
          work: catalog.recipe(id).work,
          order_size: size_of_build_line(catalog, id),
          pieces_before: @link.total_sent(),
        })

        return id
      }
      :waits_for(input) => @processor.block(candidate, input)
      :not_buildable => {}  // It was ordered under an earlier plan, or has been given up.
    }
  }

  none
}

// The piece is the latest thing that was ordered.
spec fn can_withdraw(session: Session, piece: Piece) -> Bool {
  is_latest(session.link, piece)
    and has_orders_within(session.processor.jobs, pieces_sent(session.link) - 1)
}

// Takes back the order to send a piece that has changed on the server, or can't be read.
pub fn Session.withdraw(edit self, catalog: Catalog, piece: Piece) -> Notice? fails Refusal {
  proved require can_withdraw(self, piece)
  claim if @wanted.has(piece.file) { fails :unavailable(id) and id == piece.file } else { succeeds }
  claim if succeeds and is_on_track(old self, catalog) { is_on_track(self, catalog) }
  claim if succeeds { has_given_up(old self, self, piece.file, result) }

  if @wanted.has(piece.file) { fail :unavailable(piece.file) }
  @link.take_back(catalog, piece)
  @give_up(catalog, piece.file, :unavailable)
}

// The file is given up unless it's verified, any build of it is canceled, and a new plan is coming.
spec fn has_given_up(was: Session, now: Session, id: FileId, notice: Notice?) -> Bool {
  (was.inventory.has(id) or now.inventory.is_given_up(id))
    and (if was.inventory.stage(id) is :building { notice == :cancel(id) } else { notice is none })
    and now.needs_plan
}

// Carries on without a file that isn't wanted. It may be being built, if the piece that went wrong
// was sent under an earlier plan.
fn Session.give_up(edit self, catalog: Catalog, id: FileId, reason: DownloadFailure) -> Notice? {
  proved require not @wanted.has(id)

  is_building = @inventory.stage(id) is :building
  if is_building {
    @processor.cancel_jobs(Set.of([id]), @link.total_sent())
    @inventory.end_build(catalog, id, none)
  }

  @inventory.give_up(id, reason)
  @link.give_up(id)
  @needs_plan = true
  if is_building { :cancel(id) } else { none }
}

pub fn Session.receive(edit self, catalog: Catalog, report: Report) -> Notice? fails Refusal {
  spec before = old @inventory
  claim if succeeds and is_on_track(old self, catalog) { is_on_track(self, catalog) }
  claim @link.speed == if report is :link(speed) { speed } else { old @link.speed }
  claim @processor.core_count
    == if report is :cores(count) { count } else { old @processor.core_count }
  claim report is :speed(_) or expects_no_longer(old @processor.timing, @processor.timing)

  // A piece counts if it's the next of its file and has the right checksum, and not otherwise.
  claim every id: FileId {
    @inventory.confirmed_pieces(id)
      == before.confirmed_pieces(id)
        + if succeeds and confirms_piece(report, catalog, before, id) { 1 } else { 0 }
  }

  // The answer to the oldest piece on its way is only refused if it has the wrong checksum.
  claim if report is :got(piece, checksum)
      and (old @link).oldest_in_flight() == piece
      and catalog.files[piece.file].piece_checksums.get(piece.index) == checksum {
    succeeds
  }

  // Trouble with a file only ends the session if it's wanted, or this report asks for it.
  claim if fails Refusal(refusal) {
    refusal is :unexpected
      or (refusal is :damaged(id) and @wanted.has(id))
      or (refusal is :damaged(asked) | :unavailable(asked) and report == :want(asked))
  }

  // A file that's asked for is wanted from then on, unless it was given up. No other file is.
  claim if report is :want(id) { fails == before.is_given_up(id) }
  claim every id: FileId {
    @wanted.has(id) == ((old @wanted).has(id) or (succeeds and report == :want(id)))
  }

  // A `want` is answered as it's read, and not here.
  claim if succeeds { result is not some(:added(_)) }

  // Asking calls for a new plan just if the file is neither wanted nor verified, and it loses
  // nothing that has been sent, ordered or verified.
  claim if succeeds and report is :want(id) {
    @needs_plan == (old @needs_plan or not ((old @wanted).has(id) or before.has(id)))
      and identical((@inventory, @link, @processor), (before, old @link, old @processor))
  }

  // If the report has a file given up while it's being built, the answer cancels that build.
  claim every id: FileId {
    if before.stage(id) is :building and @inventory.is_given_up(id) {
      succeeds and result == :cancel(id)
    }
  }

  // The workstation puts a file in place on `complete` or `accept`. It's told to for exactly the
  // file that this report verifies, so the two sides agree on what can be an input.
  claim every id: FileId {
    (@inventory.has(id) and not before.has(id))
      == (succeeds and (result == :complete(id) or result == :accept(id)))
  }

  claim if succeeds {
    every id: FileId {
      (result == :complete(id)) == ends_download(report, catalog, before, id)
    }
  }

  claim every id: FileId {
    (succeeds and result == :accept(id)) == confirms_build(report, catalog, before, id)
  }

  // A build that failed or has the wrong checksum is rejected, and calls for a new plan.
  claim if ended_build(report) is some(id)
      and before.stage(id) is :building
      and not confirms_build(report, catalog, before, id) {
    succeeds and result == :reject(id) and @inventory.stage(id) is :download_only and @needs_plan
  }

  // A report that crossed with a cancel has no answer and no effect, whatever its checksum.
  claim if ended_build(report) is some(id) and before.stage(id) is :download_only | :replaced {
    succeeds and result is none and identical(self, old self)
  }

  // Any other report of a build is refused.
  claim if ended_build(report) is some(id) {
    fails == (before.stage(id) is :missing | :held | :downloaded | :built)
  }

  match report {
    :got(piece, checksum) => @receive_piece(catalog, piece, checksum)
    :built(id, checksum, elapsed) => {
      notice = try @receive_build(catalog, id, checksum)

      // A tool that went wrong may have stopped early, so its time says nothing about the speed.
      if notice is :accept(_)
          and @processor.record_build(catalog.recipe(id).work, elapsed, @link.total_answered) {
        @needs_plan = true
      }

      notice
    }
    :failed(id) => @receive_build(catalog, id, none)
    :link(speed) => {
      @link.speed = speed
      @needs_plan = true
      none
    }
    :speed(speed) => {
      @processor.set_speed(speed)
      @needs_plan = true
      none
    }
    :cores(count) => {
      @processor.core_count = count
      @needs_plan = true
      none
    }
    :want(id) => {
      @receive_want(id)
      none
    }
  }
}

// A file that was given up stays so, and ends the session as it would have if it had been wanted.
fn Session.receive_want(edit self, id: FileId) fails Refusal {
  match @inventory.why_given_up(id) {
    some(:damaged) => fail :damaged(id)
    some(:unavailable) => fail :unavailable(id)
    none => {}
  }

  if @wanted.add(id) and not @inventory.has(id) { (@needs_plan, @spares_builds) = (true, true) }
}

fn Session.receive_build(edit self, catalog: Catalog, id: FileId, checksum: Checksum?) -> Notice?
    fails Refusal {
  claim if succeeds and is_on_track(old self, catalog) { is_on_track(self, catalog) }

  match @inventory.stage(id) {
    :building => {}
    :download_only | :replaced => return none  // The report crossed with a cancel.
    :missing | :held | :downloaded | :built => fail :unexpected
  }

  @processor.remove_job(id)
  @inventory.end_build(catalog, id, checksum)
  if @inventory.has(id) {
    @processor.unblock(id)
    return :accept(id)
  }

  @needs_plan = true
  :reject(id)
}

fn Session.receive_piece(edit self, catalog: Catalog, piece: Piece, checksum: Checksum) -> Notice?
    fails Refusal {
  claim if succeeds and is_on_track(old self, catalog) { is_on_track(self, catalog) }

  if not @link.take_answer(catalog, piece) { fail :unexpected }
  match @inventory.confirm_piece(catalog, piece.file, piece.index, checksum) {
    :ignored => {}
    :confirmed => _ = @damage_counts.swap_remove(piece.file)
    :completed => {
      @processor.unblock(piece.file)
      return :complete(piece.file)
    }
    :damaged => {
      damage_count = (@damage_counts.get(piece.file) else 0) + 1
      @damage_counts[piece.file] = damage_count
      if damage_count == max_damage_count {
        if @wanted.has(piece.file) { fail :damaged(piece.file) }
        return @give_up(catalog, piece.file, :damaged)
      }

      @link.continue_from(piece)
      @needs_plan = true
    }
  }

  none
}
