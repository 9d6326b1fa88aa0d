// When builds would run, on a workstation that starts them in order as its cores come free.
import ./schedule { CoreCount, Micros }

pub type Timetable {
  free_times: Heap<Micros>,  // for each core
  latest_start: Micros = 0,
  pub readonly done_at: Micros = 0,
}

fn is_sooner(a: Micros, b: Micros) -> Bool { a < b }

pub fn Timetable.new(core_count: CoreCount) -> Timetable {
  Timetable { free_times: Heap.of(List<Micros>.filled(core_count, 0), is_sooner) }
}

// The soonest that another build could start.
pub fn Timetable.next_start(self) -> Micros {
  max(@latest_start, @free_times.peek() else panic("there's a core"))
}

// Adds a build whose last input arrives at `ready_at`, and returns when it ends. A surplus build
// doesn't wait for a core, but later ones wait for it as they would for any that's running.
pub fn Timetable.add(edit self, ready_at: Micros, build_time: Micros, is_surplus: Bool) -> Micros {
  free_at = @next_start()
  @latest_start = max(if is_surplus { @latest_start } else { free_at }, ready_at)
  ends_at = @latest_start + build_time
  @free_times.replace_first(max(free_at, ends_at), is_sooner)
  @done_at = max(@done_at, ends_at)
  ends_at
}
