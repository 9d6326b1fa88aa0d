// Decides how many builds to order ahead of those that are running.
part of processor

// About a second of builds wait behind each running one, so that short builds don't each cost a
// round trip.
const usual_lookahead: Micros = 1_000_000
const max_jobs_per_core = 256
const max_jobs_in_all = 4096

// What's ordered can't be overtaken, so only short builds, and fewer, go ahead of an urgent one
// that's waiting for an input.
const passing_lookahead: Micros = 250_000

// While files download, more are ordered if that's what it takes to last until another order could
// get past the pieces, with this much to spare.
const round_trip_allowance: Micros = 500_000

// Those orders hold up the pieces in their turn, and mustn't use up the minute to answer one.
const max_seconds_of_orders = 30

// Whether to order `next` now.
fn Processor.has_room(self, catalog: Catalog, link: Link, next: Candidate) -> Bool {
  if @speed() == 0 { return false }
  if @jobs.count() < @core_count { return true }
  if @backlog.would_pass_urgent(next) { return @may_pass_urgent(catalog.recipe(next.file).work) }
  @is_within(usual_lookahead) or @needs_more_to_outlast_pieces(link)
}

fn Processor.may_pass_urgent(self, work: Work) -> Bool {
  is_short = build_time(work, @speed()) is some(time) and time <= passing_lookahead
  is_short and @is_within(passing_lookahead)
}

fn Processor.is_within(self, lookahead: Micros) -> Bool {
  @jobs.count() < @usual_max_jobs() and @runs_dry_within(lookahead, skipped_count: @core_count)
}

fn Processor.needs_more_to_outlast_pieces(self, link: Link) -> Bool {
  delay = (link.order_delay() else return false) + round_trip_allowance

  // A long build only feeds one core, so where the wait is long, each of the others gets one too.
  skipped_count = if delay > usual_lookahead { 2 * @core_count - 1 } else { @core_count }
  @runs_dry_within(delay, skipped_count)
    and @jobs.total_order_size < link.speed * max_seconds_of_orders
}

// Whether the jobs after the first `skipped_count` would keep the cores busy for less than `time`.
fn Processor.runs_dry_within(self, time: Micros, skipped_count: Size) -> Bool {
  build_time(@jobs.work_after(skipped_count), @speed()) is some(total)
    and total < time * @core_count
}

fn Processor.usual_max_jobs(self) -> Size { min(max_jobs_per_core * @core_count, max_jobs_in_all) }

// A canceled build may still be reported, so this doesn't fall with the number of jobs.
pub fn Processor.max_reports_owed(self) -> Size { max(@usual_max_jobs(), @jobs.peak_count) }
