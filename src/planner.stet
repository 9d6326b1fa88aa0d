// Chooses what to download and what to build. The search only proposes, and `choose` decides.
import cores
import tasks
import ./pricing { Market, max_price }
import ./schedule {
  ItemId, Micros, Problem, Schedule, arrange, finish_time, is_workable, link_time, outline,
}
import ./trimming { trim }

// How many items and inputs `polish` may visit, which takes a few tens of milliseconds.
const polish_budget = 300_000

// A trial takes longer on several cores, so the search makes fewer. It stops when its prices are
// this close, and then when its choices differ by one build in this many.
const coarse_price_step = 8
const coarse_build_share = 512

pub type Plan {
  pub readonly schedule: Schedule,
  pub readonly time: Micros,
  pub readonly download_only_time: Micros,
}
  claim @time <= @download_only_time

// The plan works, its time is its own schedule's, and it's compared with the time to download
// what's wanted.
pub spec fn solves(plan: Plan, problem: Problem) -> Bool {
  is_workable(problem, plan.schedule)
    and finish_time(problem, plan.schedule) == plan.time
    and plan.download_only_time == link_time(problem, problem.wanted)
}

pub fn download_only(problem: Problem) -> Plan {
  claim solves(result, problem)

  schedule = Schedule { downloads: problem.wanted, builds: [] }
  time = finish_time(problem, schedule) else panic("any file can be downloaded")
  Plan { schedule, time, download_only_time: time }
}

pub fn choose(problem: Problem) -> Plan {
  claim solves(result, problem)

  fallback = download_only(problem)
  schedule = arrange(problem, search(problem))
  spares_builds = not problem.builds_to_spare.is_empty() and count_turns(problem, schedule) > 0
  if finish_time(problem, schedule) is some(time)
      and (time < fallback.time or (time == fallback.time and spares_builds)) {
    return Plan { schedule, time, download_only_time: fallback.time }
  }

  fallback
}

// The search can take minutes on a chain of 100,000 recipes, and a workstation is better served by
// downloading than by waiting. Returns none if the caller is canceled or the server is overloaded.
pub fn choose_within(cpu_time: Duration, problem: Problem) -> Plan? {
  claim if result is some(plan) { solves(plan, problem) }

  tasks.isolated(limits: tasks.Limits { cpu: :total(cpu_time) }, () => {
    cores.compute(() => choose(problem))
  }) catch tasks.StopReport(report) {
    match report.reason {
      :cpu | :memory => {
        Log.line("the search for a plan was stopped, so everything will be downloaded: {report}")
        download_only(problem)
      }
      :canceled | :shutdown => none
      :panic => panic("the search for a plan panicked")
    }
  }
}

// A choice of builds, and how it turns out.
data Trial { builds: List<Bool>, time: Micros, kept_turn_count: Size, is_processor_last: Bool }

fn count_turns(problem: Problem, schedule: Schedule) -> Size {
  schedule.builds.count(id => problem.items[id].turn is not none)
}

fn try_out(problem: Problem, take builds: List<Bool>) -> Trial {
  schedule = arrange(problem, builds)
  time = finish_time(problem, schedule) else panic("an arranged schedule works")
  link_done_at = schedule.downloads.sum(id => problem.items[id].download_time)
  kept_turn_count = count_turns(problem, schedule)
  Trial { builds, time, kept_turn_count, is_processor_last: time > link_done_at }
}

// One long build can set the time of many plans, and that's no reason to cancel the others.
fn Trial.keep_if_better(edit self, other: Trial) {
  if (other.time, -other.kept_turn_count) < (@time, -@kept_turn_count) { self = other }
}

// Tries what a price proposes, and returns whether that's too many builds. On several cores, those
// that are too long are taken out first. On one, a build's whole time is in its price.
fn try_proposal(problem: Problem, builds: [Bool], edit best: Trial) -> Bool {
  if problem.core_count == 1 {
    trial = try_out(problem, copy builds)
    best.keep_if_better(trial)
    return trial.is_processor_last
  }

  trimmed = trim(problem, builds, best.time)
  if trimmed.load() > best.time { return trimmed.core_load > trimmed.link_load }
  trial = try_out(problem, trimmed.builds)
  best.keep_if_better(trial)

  // If it's mostly a long build that ends late, building more makes room on the link to replace it.
  wait_for_cores = trial.time - trimmed.time
  wait_for_cores > (trimmed.time - trimmed.load()) / 8
}

// Looks for the point at which the link and the processor finish together.
fn search(problem: Problem) -> List<Bool> {
  var best = try_out(problem, List.filled(problem.items.size, false))
  if problem.items.all(item => item.build_time is none) { return best.builds }

  // Raising the price of the processor moves work from it to the link.
  market = Market.new(problem)
  var low_price = 0, high_price = max_price
  var too_few = best.builds, too_many: List<Bool>? = none
  price_step = if problem.core_count == 1 { 1 } else { coarse_price_step }
  while high_price - low_price > price_step {
    price = (low_price + high_price) / 2
    max_build_time = if problem.core_count == 1 { none } else { best.time }
    builds = market.worthwhile_builds(problem, price, max_build_time)

    // Many prices make the same choice, which is only tried once.
    if too_many == builds or (too_few != builds and try_proposal(problem, builds, edit best)) {
      low_price = price
      too_many = builds
    } else {
      high_price = price
      too_few = builds
    }
  }

  if too_many is some(builds) { split_difference(problem, too_few, builds, edit best) }
  try_keeping_turns(problem, edit best)
  try_sparing_builds(problem, edit best)
  polish(problem, edit best)
  best.builds
}

// Similar files all change sides at one price, so the balance may be partway through them. They're
// added in the order that they'd be built, which keeps together those that share an input.
fn split_difference(problem: Problem, too_few: [Bool], too_many: [Bool], edit best: Trial) {
  most = outline(problem, too_many).builds
  extra = most.filter(id => not too_few[id])
  step = if problem.core_count == 1 { 1 } else { max(most.size / coarse_build_share, 1) }
  var low = 0, high = extra.size
  while high - low > step {
    count = (low + high) / 2
    var builds = copy too_few
    for id in extra[..count] { builds[id] = true }

    if try_proposal(problem, builds, edit best) { high = count } else { low = count }
  }
}

// Tries the best choice again with all the ordered builds that could end in time.
fn try_keeping_turns(problem: Problem, edit best: Trial) {
  var builds = copy best.builds
  for id, item in problem.items {
    if item.turn is not none and item.build_time is some(time) and time <= best.time {
      builds[id] = true
    }
  }

  if builds != best.builds { best.keep_if_better(try_out(problem, builds)) }
}

// Tries carrying on with the builds to spare, with whatever has been asked for since downloaded.
fn try_sparing_builds(problem: Problem, edit best: Trial) {
  if problem.builds_to_spare.is_empty() { return }
  var builds = List.filled(problem.items.size, false)
  for id in problem.builds_to_spare { builds[id] = problem.items[id].build_time is not none }

  best.keep_if_better(try_out(problem, builds))
}

// Prices don't see the time that the processor spends waiting for an input, which matters most when
// there are few files. So try changing each one or two choices, while that helps.
fn polish(problem: Problem, edit best: Trial) {
  var candidates = List<ItemId>()
  for id, item in problem.items {
    if item.build_time is not none { candidates.push(id) }
  }

  var tries_left = polish_budget / problem.items.sum(item => 1 + item.inputs.size)
  loop {
    time_before = best.time
    for gap in 0..candidates.size {
      for at in gap..candidates.size {
        if tries_left == 0 { return }
        tries_left -= 1

        // With a gap of 0, these are one item.
        (first, second) = (candidates[at - gap], candidates[at])
        var builds = copy best.builds
        builds[first] = not best.builds[first]
        builds[second] = not best.builds[second]
        best.keep_if_better(try_out(problem, builds))
      }
    }

    if best.time == time_before { return }
  }
}
