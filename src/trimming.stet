// Takes out the builds that would end too late on any number of cores. A price treats the cores as
// one fast one, but they don't shorten a build, or a chain of builds.
import ./schedule { ItemId, Micros, Problem }

// When a build could end, if it and its inputs had the link and the cores to themselves.
data Ending {
  whole: Micros,      // with the builds that lead up to it
  shortcut: Micros?,  // with those inputs downloaded, if that adds less to the link than it would
}

fn endings(problem: Problem, builds: [Bool]) -> List<Ending> {
  var is_wanted = List.filled(problem.items.size, false)
  for id in problem.wanted { is_wanted[id] = true }

  var all = problem.items.map(item => Ending { whole: item.download_time, shortcut: none })
  for id, item in problem.items {
    if not builds[id] { continue }
    var whole_start: Micros = 0, shortcut_start: Micros = 0, added_time: Micros = 0
    for input in item.inputs {
      download_time = problem.items[input].download_time
      whole_start = max(whole_start, all[input].whole)
      shortcut_start = max(shortcut_start, min(download_time, all[input].whole))
      if builds[input] and not is_wanted[input] { added_time += download_time }
    }

    all[id].whole = whole_start + problem.build_time(id)
    if added_time < item.download_time {
      all[id].shortcut = shortcut_start + problem.build_time(id)
    }
  }

  all
}

// A shortcut has to leave half of the time spare, since many downloads can't all be first.
fn Ending.fits(self, tail: Micros, deadline: Micros) -> Bool {
  @whole + tail <= deadline or (@shortcut is some(end) and end + tail <= deadline / 2)
}

pub data Trimmed {
  builds: List<Bool>,
  link_load: Micros,
  core_load: Micros,  // on each
  time: Micros,       // if no build had to wait for a core
}

pub fn Trimmed.load(self) -> Micros { max(@link_load, @core_load) }

// Keeps as much of the end of each chain as fits before the deadline.
fn trim_to(problem: Problem, take builds: List<Bool>, endings: [Ending], deadline: Int) -> Trimmed {
  // For each item that's needed, the longest run of builds that waits for it.
  var tails = List.filled(problem.items.size, -1)
  for id in problem.wanted { tails[id] = 0 }

  var downloads = List<ItemId>(), work: Micros = 0, time: Micros = 0
  for id, item in reverse problem.items {
    if tails[id] < 0 { continue }
    builds[id] = builds[id] and endings[id].fits(tails[id], deadline)
    if not builds[id] {
      downloads.push(id)
      continue
    }

    chain_time = problem.build_time(id) + tails[id]
    for input in item.inputs { tails[input] = max(tails[input], chain_time) }

    work += problem.build_time(id)
    time = max(time, chain_time)
  }

  downloads.sort_by_int(id => -tails[id])
  var link_free_at: Micros = 0
  for id in downloads {
    link_free_at += problem.items[id].download_time
    time = max(time, link_free_at + tails[id])
  }

  Trimmed { builds, link_load: link_free_at, core_load: work / problem.core_count, time }
}

// Trims to the soonest deadline that the link can still meet, to within a hundredth. No build is
// left that would end after `limit`.
pub fn trim(problem: Problem, builds: [Bool], limit: Micros) -> Trimmed {
  all_endings = endings(problem, builds)
  var best = trim_to(problem, copy builds, all_endings, limit)

  // Nothing is gained by a deadline that's sooner than the load allows.
  var low = best.load(), high = min(best.time, limit)
  while high - low > max(high / 100, 1) {
    deadline = (low + high) / 2
    trimmed = trim_to(problem, copy builds, all_endings, deadline)
    if trimmed.time > deadline { low = deadline } else { high = trimmed.time }
    if trimmed.time < best.time { best = trimmed }
  }

  best
}
