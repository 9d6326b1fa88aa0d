// Catalogs that several subjects' simulations share.
import ../catalog { File, FileId }
import ../catalogs { derived, source }
import ../link { LinkSpeed }
import ../recipes { Work }
import ../schedule { CoreCount }
import ./conditions { Change, Conditions, Fault }
import ./simulator { Outcome, sync }

// A source, and a file of each size that's built from it with that much work.
pub fn source_and_shapes(shapes: [(Size, Work)]) -> List<File> {
  var files: List<File> = [source(0, 1)]
  for (size, work) in shapes { files.push(derived(files.size, size, work, [0])) }

  files
}

// A source, and a file of 10 MB that's built from it with each of these amounts of work.
pub fn large_shapes(works: [Work]) -> List<File> {
  source_and_shapes(works.map(work => (10_000_000, work)))
}

// Ten models of 100 KB, and 100 shapes that each take a second to download or to build.
pub fn sync_shapes(
  fault: Fault,
  link_speed: LinkSpeed = 1_000_000,
  build_speed: Int = 100,
  take changes: List<(u8, Change)> = [],
  core_count: CoreCount = 1,
) -> Outcome {
  files = List.filled_by(110, id => {
    if id < 10 { source(id, 100_000) } else { derived(id, 1_000_000, 1000, [id % 10]) }
  })

  wanted: List<FileId> = List.filled_by(100, at => 10 + at)
  sync(files, wanted, Conditions {
    faults: List.filled(110, fault),
    changes,
    link_speed,
    build_speed,
    core_count,
  })
}
