// How quickly a workstation builds: at first what it said, and then what its builds show.
import ./schedule { Micros }

// A percentage of the reference machine's speed. A workstation with 0 doesn't build.
const max_speed = 1_000_000
pub type BuildSpeed = Int where 0 <= it <= max_speed

// How long this much work takes on one core, or none if the workstation doesn't build.
pub fn build_time(work: Size, speed: BuildSpeed) -> Micros? {
  if speed == 0 { none } else { (work * 100_000).ceil_div(speed) }
}

// Builds are judged in batches of about this long, so a good start doesn't hide a later slowdown.
const batch_time = 10s

pub type Pace { pub readonly speed: BuildSpeed, work: Size = 0, elapsed: Duration = 0s }

pub fn Pace.new(speed: BuildSpeed) -> Pace { Pace { speed } }

// Records a finished build. Returns true if the speed changes, which it does when the batch is off
// by over a quarter and over half a second.
pub fn Pace.record(edit self, work: Size, elapsed: Duration) -> Bool {
  claim result == (@speed != old @speed)

  @work += work
  @elapsed += elapsed
  expected = (build_time(@work, @speed) else return false) * 1us
  if (@elapsed - expected).abs() <= max(expected / 4, 500ms) {
    if @elapsed >= batch_time { self = Pace.new(@speed) }
    return false
  }

  // The speed changes at most fourfold. A hiccup mustn't put the processor out of use, since only
  // another build can show that it's over, and one cached result mustn't swamp it.
  measured = @work * 100_000 / max(@elapsed.micros(), 1)
  speed = measured.clamp(@speed.ceil_div(4), min(@speed * 4, max_speed))
  has_changed = speed != @speed
  self = Pace.new(speed)
  has_changed
}

// A late build that was canceled shows that the workstation may be slow, but not how slow.
pub fn Pace.halve(edit self) { self = Pace.new(@speed.ceil_div(2)) }
