// Offers 1,000 builds of this size, and returns how many are ordered before any ends.
fn ordered_count(speed: BuildSpeed, work: Work) -> Size {
  var processor = Processor.new(speed)
  processor.follow(List.filled_by(1000, id => id))
  while processor.next_candidate() is some(id) { processor.add_job(id, work, 0) }

  processor.ordered_files().size
}

// About a second of builds wait behind the running one, up to 256 in all.
test ordered_count {
  100, 5000 => 2
  100, 100  => 11
  100, 1    => 256
  0, 100    => 0
}
