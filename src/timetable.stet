// When builds would run, on a workstation that starts them in order as its cores come free.
import ./schedule { CoreCount, Micros }

pub type Timetable {
  free_times: Heap<Micros>,  // for each core
  pub readonly latest_start: Micros = 0,
  pub readonly ends: ProofOnly<List<Micros>> = proof_only([]),  // of each build, in order
  pub readonly done_at: Micros = 0,
}
  claim @latest_start <= @done_at and every time in @free_times.items() { time <= @done_at }
  claim every time in @ends { time <= @done_at }
  claim is_heap(@free_times.items(), is_sooner)

  // From the latest start on, each running build has a core, unless they're all busy.
  claim every time: Int {
    if time >= @latest_start {
      count_after(@free_times.items(), time) >= min(count_after(@ends, time), @free_times.size)
    }
  }

pub spec fn count_after(times: [Micros], moment: Int) -> Int { times.count(time => time > moment) }

pub spec fn cores_in(timetable: Timetable) -> Int { timetable.free_times.size }

// How long the cores are busy or waiting, added up.
pub spec fn booked_time(timetable: Timetable) -> Int {
  claim result <= timetable.done_at * cores_in(timetable) by {
    sum_bounds(timetable.free_times.items(), time => time, 0, timetable.done_at)
  }

  timetable.free_times.items().sum(time => time)
}

fn is_sooner(a: Micros, b: Micros) -> Bool { a < b }

pub fn Timetable.new(core_count: CoreCount) -> Timetable {
  claim cores_in(result) == core_count and booked_time(result) >= 0 and result.ends.is_empty()

  Timetable { free_times: Heap.of(List<Micros>.filled(core_count, 0), is_sooner) }
}

// The soonest that another build could start.
pub fn Timetable.next_start(self) -> Micros {
  max(@latest_start, @free_times.peek() else panic("there's a core"))
}

// Adds a build whose last input arrives at `ready_at`, and returns when it ends. A surplus build
// doesn't wait for a core, but later ones wait for it as they would for any that's running.
pub fn Timetable.add(edit self, ready_at: Micros, build_time: Micros, is_surplus: Bool) -> Micros {
  claim @ends == old @ends + [result] and result == @latest_start + build_time
  claim @latest_start >= max(ready_at, old @latest_start)
  claim is_surplus or count_after(old @ends, @latest_start) < cores_in(self)
  claim cores_in(self) == cores_in(old self)
  claim booked_time(self) >= booked_time(old self) + if is_surplus { 0 } else { build_time }

  spec was = @free_times.items()
  free_at = @next_start()
  @latest_start = max(if is_surplus { @latest_start } else { free_at }, ready_at)
  ends_at = @latest_start + build_time
  @free_times.replace_first(max(free_at, ends_at), is_sooner)

  prove every time: Int { (count_after(was, time) == was.size) == (time < was[0]) }

  @ends = proof_only(@ends + [ends_at])
  @done_at = max(@done_at, ends_at)
  ends_at
}
