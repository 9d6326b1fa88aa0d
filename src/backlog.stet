// The planned builds that are still to be ordered, and which of them is next.
import sorted { SortedSet }
import ./catalog { FileId }
import ./schedule { CoreCount }

// A planned build. The lowest rank is offered first.
pub data Candidate { rank: Size, file: FileId, is_urgent: Bool }

fn is_ahead(a: Candidate, b: Candidate) -> Bool { a.rank < b.rank }

pub type Backlog {
  pub readonly planned: List<FileId> = [],        // the latest plan's builds
  candidates: Heap<Candidate> = Heap(),           // those whose inputs may be verified
  blocked: Map<FileId, List<Candidate>> = Map(),  // the others, each under an input that it lacks
  blocked_ranks: SortedSet<Size> = SortedSet(),   // of those that are urgent
  rank_count: Size = 0,
}
  claim every candidate in @candidates.items() { @planned.has(candidate.file) }
  claim every _, waiting in @blocked {
    every candidate in waiting { @planned.has(candidate.file) }
  }
  claim every method except [follow] { @planned == old @planned }

pub spec fn has_no_candidate(backlog: Backlog) -> Bool { backlog.candidates.is_empty() }

pub spec fn is_candidate(backlog: Backlog, id: FileId) -> Bool {
  any candidate in backlog.candidates.items() { candidate.file == id }
}

pub spec fn is_blocked_on(backlog: Backlog, id: FileId, input: FileId) -> Bool {
  backlog.blocked.get(input) is some(waiting) and any candidate in waiting { candidate.file == id }
}

pub fn Backlog.new() -> Backlog { Backlog {} }

// Replaces the planned builds.
pub fn Backlog.follow(edit self, builds: [FileId], urgent: Set<FileId>) {
  @planned = copy builds
  @candidates = Heap.of(
    List.filled_by(builds.size, rank => Candidate {
      rank,
      file: builds[rank],
      is_urgent: urgent.has(builds[rank]),
    }),
    is_ahead,
  )
  @blocked = Map()
  @blocked_ranks.clear()
  @rank_count = builds.size
}

pub fn Backlog.peek(self) -> Candidate? { @candidates.peek() }

pub fn Backlog.pop(edit self) -> Candidate? { @candidates.pop(is_ahead) }

// Whether ordering this build would put it ahead of an urgent one that's waiting for an input.
pub fn Backlog.would_pass_urgent(self, candidate: Candidate) -> Bool {
  @blocked_ranks.first() is some(rank) and rank < candidate.rank
}

pub fn Backlog.block(edit self, candidate: Candidate, missing_input: FileId) {
  proved require @planned.has(candidate.file)

  @blocked.get_or_insert(missing_input, []).push(candidate)
  if candidate.is_urgent { _ = @blocked_ranks.add(candidate.rank) }
}

pub fn Backlog.unblock(edit self, verified_input: FileId, core_count: CoreCount) {
  claim every id: FileId {
    if is_candidate(old self, id) or is_blocked_on(old self, id, verified_input) {
      is_candidate(self, id)
    }
  }

  claim every id: FileId {
    every input: FileId {
      if input != verified_input and is_blocked_on(old self, id, input) {
        is_blocked_on(self, id, input)
      }
    }
  }

  waiting = @blocked.swap_remove(verified_input) else return
  for at, candidate in waiting {
    invariant every id: FileId {
      if is_candidate(old self, id) { is_candidate(self, id) }
    }

    invariant every earlier in waiting[..at] { is_candidate(self, earlier.file) }

    _ = @blocked_ranks.remove(candidate.rank)

    // One core is kept busy in any order. On several, a chain has to keep its place in the plan.
    rank = if core_count == 1 { @rank_count } else { candidate.rank }
    @rank_count += 1
    @candidates.push(Candidate { ..candidate, rank }, is_ahead)
  }
}
