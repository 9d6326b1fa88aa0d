import ./catalogs { derived, source }

test "a build line's size is known without writing it" {
  (inputs, line) = each<(List<FileId>, Text)>(
    ([], "build file1 tool\n"),
    ([0, 0], "build file1 tool file0 file0\n"),
  )

  catalog = Catalog.new([source(0, 1), derived(1, 1, 1, inputs)])
  expect build_line(catalog, 1) == line and size_of_build_line(catalog, 1) == line.size
}
