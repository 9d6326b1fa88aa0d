import ./catalogs { derived }
import ./link { LinkSpeed }

fn idle_link() -> Link { Link.new(10_000) }

// Offers 5,000 builds of this size, and returns how many are ordered before any ends.
fn ordered_count(speed: BuildSpeed, work: Work, core_count: CoreCount) -> Size {
  count_beside(idle_link(), speed, work, core_count)
}

fn count_beside(link: Link, speed: BuildSpeed, work: Work, core_count: CoreCount) -> Size {
  catalog = Catalog.new(List.filled_by(5000, id => derived(id, 0, work, [])))
  var processor = Processor.new(speed, core_count)
  builds: List<FileId> = List.filled_by(5000, id => id)
  processor.follow(builds, Set())
  while processor.next_candidate(catalog, link) is some(next) {
    processor.add_job(job(next.file, work))
  }

  processor.jobs.files().size
}

// About a second of builds wait behind each running one, up to 256 for each core and 4,096 in all.
test ordered_count {
  100, 5000, 1 => 2
  100, 100, 1  => 11
  100, 1, 1    => 256
  0, 100, 1    => 0
  100, 5000, 8 => 10
  100, 100, 8  => 88
  100, 1, 8    => 2048
  100, 1, 256  => 4096
  0, 100, 8    => 0
}

fn count_while_downloading(link_speed: LinkSpeed, work: Work, core_count: CoreCount) -> Size {
  var link = Link.new(link_speed)
  link.follow([0])
  count_beside(link, 100, work, core_count)
}

// There are enough to outlast the pieces, whatever the limits. A fast link seldom needs more.
test count_while_downloading {
  10_000, 1000, 1    => 22
  10_000, 10, 1      => 2018
  10_000, 600_000, 8 => 16
  10_000, 700, 256   => 5000
  1_000_000, 100, 1  => 11
  1_000_000, 5000, 8 => 10
  1_000_000, 1, 1    => 817
}

test "only short builds are ordered ahead of an urgent one that's waiting for an input" {
  (work, is_urgent, count) =
    each((1000, true, 4), (50, true, 24), (1000, false, 8), (50, false, 84))
  catalog = Catalog.new(List.filled_by(200, id => derived(id, 0, work, [])))
  var processor = Processor.new(100, 4)
  builds: List<FileId> = List.filled_by(200, id => id)
  processor.follow(builds, if is_urgent { Set.of([0]) } else { Set() })
  processor.block(
    processor.next_candidate(catalog, idle_link()) else panic("there are builds"),
    999,
  )
  while processor.next_candidate(catalog, idle_link()) is some(next) {
    processor.add_job(job(next.file, work))
  }

  expect processor.jobs.files().size == count

  // It's the next to be ordered once its input is there.
  processor.unblock(999)
  processor.remove_job(1)
  expect processor.next_candidate(catalog, idle_link())?.file == 0
}
