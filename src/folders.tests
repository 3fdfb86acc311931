import ./sketches { collect }

// Lists each merged folder as the names that it had, after its parent's name.
fn merged(exports: [Str]) -> Text {
  found = collect(exports)
  folders = merge_folders(found).all
  folders[1..]
    .map(folder => {
      names = folder.sources.map(source => found.folders[source].details.title).join("=")
      "{folders[folder.parent].details.title}/{names}"
    })
    .join(" ")
}

test "folders with the same path are one folder, whatever their case" {
  expect merged(["Work[ Tax[ a ] ]", "WORK[ tax[ b ] Pay[ ] ]"])
    == "/Work=WORK Work/Tax=tax Work/Pay"
  expect merged(["Work[ a ] Work[ b ]"]) == "/Work=Work"
}

test "the same name in another place is another folder" {
  expect merged(["Work[ Tax[ a ] ]", "Home[ Tax[ b ] ]"]) == "/Work Work/Tax /Home Home/Tax"
}

test "toolbars are one folder, whatever they're called" {
  expect merged(["*Bar[ News[ a ] ]", "*Leiste[ News[ b ] ]"]) == "/Bar=Leiste Bar/News=News"
}

test "a renamed or moved folder is recognized by its links" {
  expect merged(["Recipes[ a b c ]", "Cooking[ a b c d ]"]) == "/Recipes=Cooking"
  expect merged(["Home[ Food[ a b ] ]", "Food[ a b ]"]) == "/Home Home/Food=Food"
}

test "a folder is followed through several renames as it grows" {
  expect merged(["A[ a b ]", "C[ a b c d e ]", "B[ a b c ]"]) == "/A=C=B"
}

test "the subfolders of a renamed folder are matched by name" {
  expect merged(["Dev[ Go[ a b ] C[ c ] ]", "Code[ Go[ a b ] C[ c ] ]"])
    == "/Dev=Code Dev/Go=Go Dev/C=C"
}

test "a folder is paired with its best match, and not with that one's parent" {
  expect merged(["Dev[ Go[ a b ] ]", "Golang[ a b ]"]) == "/Dev Dev/Go=Golang"
  expect merged(["Dev[ Go[ a b c ] d ]", "Go[ a b c d ]"]) == "/Dev Dev/Go=Go"
}

test "folders that one export keeps apart aren't paired" {
  expect merged(["Work[ a b ]", "Old[ a b ] Work[ c d ]"]) == "/Work=Work /Old"
  expect merged(["A[ a b c ]", "B[ a b ] C[ a b c ]"]) == "/A=C /B"
}

test "folders that have swapped places don't end up inside each other" {
  expect merged(["X[ a b Y[ c d ] ]", "Y[ c d X[ a b ] ]"]) == "/X=X X/Y=Y"
}
