import ./merges { collect }

fn alike(exports: [Str]) -> List<Text> {
  found = collect(exports)
  files = found.folders.map(folder => Set.of([folder.origin.file]))
  alike_folders(found, files).map(pair => {
    first = found.folders[pair.first].details.title
    "{first}~{found.folders[pair.second].details.title} {pair.shared}/{pair.total}"
  })
}

test "more than half of the links, and at least two, have to be shared" {
  expect alike(["A[ a b c ]", "B[ a b?gclid=1 b ]"]).has("A~B 2/3")
  expect alike(["A[ a b c ]", "B[ a b d ]"]) == []
  expect alike(["A[ a ]", "B[ a ]"]) == []
  expect alike(["A[ ]", "B[ ]"]) == []
}

test "folders are compared with and without their subfolders, and the best pair is first" {
  expect alike(["A[ a b ]", "B[ a b Sub[ c d e ] ]"]) == ["A~B 2/2"]
  expect alike(["A[ a b c d e ]", "B[ Sub[ a b c ] d e ]"]) == ["A~B 5/5", "A~Sub 3/5", "A~Sub 3/5"]
}

test "catch-all folders, and those of one export, aren't compared" {
  expect alike(["Unsorted[ a b ]", "B[ a b ]", "*Bar[ a b ]", "a b"]) == []
  expect alike(["~Loose[ a b ]", "B[ a b ]"]) == []
  expect alike(["A[ a b ] B[ a b ]"]) == []
}
