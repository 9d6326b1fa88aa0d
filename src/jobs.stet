// The builds that have been ordered and haven't ended.
import ./catalog { FileId }
import ./recipes { Work }

// Once the workstation has answered `pieces_before` pieces, it has the order.
pub data Job { file: FileId, work: Work, order_size: Size, pieces_before: Size }

pub type Jobs {
  pub readonly queue: Deque<Job> = Deque(),  // The workstation starts them in this order.
  total_work: Size = 0,
  pub readonly total_order_size: Size = 0,
  pub readonly peak_count: Size = 0,

  // A canceled build may hold a core until its cancel arrives.
  pub readonly pieces_before_cancel: Size = 0,
}

pub spec fn is_ordered(jobs: Jobs, id: FileId) -> Bool {
  any job in jobs.queue { job.file == id }
}

// Every order and cancel has reached the workstation once it has answered this many pieces.
pub spec fn has_orders_within(jobs: Jobs, piece_count: Int) -> Bool {
  jobs.pieces_before_cancel <= piece_count
    and every job in jobs.queue { job.pieces_before <= piece_count }
}

pub fn Jobs.new() -> Jobs { Jobs {} }

pub fn Jobs.count(self) -> Size { @queue.size }

pub fn Jobs.files(self) -> List<FileId> {
  claim every id: FileId { result.has(id) == is_ordered(self, id) }

  @queue.map(job => job.file)
}

// The work of all but the first `count`.
pub fn Jobs.work_after(self, count: Size) -> Size {
  var work = @total_work
  for at in 0..min(count, @queue.size) { work -= @queue[at].work }

  work
}

pub fn Jobs.add(edit self, job: Job) {
  @queue.push_back(job)
  @total_work += job.work
  @total_order_size += job.order_size
  @peak_count = max(@peak_count, @queue.size)
}

// The job that ends is near the front, however many are ordered.
pub fn Jobs.remove(edit self, file: FileId) {
  for at in 0..@queue.size {
    if @queue[at].file != file { continue }
    job = @queue.remove(at)
    @total_work -= job.work
    @total_order_size -= job.order_size
    return
  }
}

// The cancels go behind `pieces_before` pieces.
pub fn Jobs.cancel(edit self, files: Set<FileId>, pieces_before: Size) {
  @queue.retain(job => not files.has(job.file))
  @total_work = @queue.map(job => job.work).sum()
  @total_order_size = @queue.map(job => job.order_size).sum()
  @pieces_before_cancel = pieces_before
}
