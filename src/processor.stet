// The build side of a session: which build to offer next, and which have been ordered.
import ./catalog { FileId }
import ./recipes { Work }
import ./schedule { Micros }

// A percentage of the reference machine's speed. A workstation with 0 doesn't build.
pub type BuildSpeed = Int where 0 <= it <= 1_000_000

// About a second of builds wait behind the running one, so that short builds don't each cost a
// round trip.
const lookahead: Micros = 1_000_000
const max_jobs = 256

data Job { file: FileId, work: Work }

pub type Processor {
  speed: BuildSpeed,
  candidates: Deque<FileId> = Deque(),         // planned builds whose inputs may be verified
  blocked: Map<FileId, List<FileId>> = Map(),  // the others, each under an input that it lacks
  jobs: Deque<Job> = Deque(),                  // ordered builds, of which the first is running
}

pub fn Processor.new(speed: BuildSpeed) -> Processor { Processor { speed } }

pub fn Processor.ordered_files(self) -> List<FileId> { @jobs.map(job => job.file) }

pub fn Processor.build_time(self, work: Size) -> Micros? {
  if @speed == 0 { none } else { (work * 100_000).ceil_div(@speed) }
}

// Replaces the planned builds. Those that have been ordered stay until they end.
pub fn Processor.follow(edit self, take builds: List<FileId>) {
  @candidates = Deque.of(builds)
  @blocked = Map()
}

fn Processor.has_room(self) -> Bool {
  if @jobs.size >= max_jobs { return false }
  var queued_work: Size = 0
  for at in 1..@jobs.size { queued_work += @jobs[at].work }

  @build_time(queued_work) is some(time) and time < lookahead
}

// The caller passes the candidate on to `add_job` or `block`.
pub fn Processor.next_candidate(edit self) -> FileId? {
  if @candidates.is_empty() or not @has_room() { none } else { @candidates.pop_front() }
}

pub fn Processor.block(edit self, id: FileId, missing_input: FileId) {
  @blocked.get_or_insert(missing_input, []).push(id)
}

pub fn Processor.unblock(edit self, verified_input: FileId) {
  waiting = @blocked.swap_remove(verified_input) else return
  for id in waiting { @candidates.push_back(id) }
}

pub fn Processor.add_job(edit self, file: FileId, work: Work) {
  @jobs.push_back(Job { file, work })
}

pub fn Processor.remove_job(edit self, file: FileId) { @jobs.retain(job => job.file != file) }
