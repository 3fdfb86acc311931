import ./sketches { collect }

// Lists each merged folder as the names that it had, after its parent's name.
fn merged(exports: [Str]) -> Text {
  found = collect(exports)
  folders = merge_folders(found).all
  folders[1..]
    .map(folder => {
      names = folder.sources.map(source => found.folders[source].details.title).join("=")
      "{folders[folder.parent].details.title}/{names}"
    })
    .join(" ")
}

test "folders with the same path are one folder, whatever their case" {
  expect merged(["Work[ Tax[ a ] ]", "WORK[ tax[ b ] Pay[ ] ]"])
    == "/Work=WORK Work/Tax=tax Work/Pay"
  expect merged(["Work[ a ] Work[ b ]"]) == "/Work=Work"
}

test "the same name in another place is another folder" {
  expect merged(["Work[ Tax[ a ] ]", "Home[ Tax[ b ] ]"]) == "/Work Work/Tax /Home Home/Tax"
}

test "toolbars are one folder, whatever they're called" {
  expect merged(["*Bar[ News[ a ] ]", "*Leiste[ News[ b ] ]"]) == "/Bar=Leiste Bar/News=News"
}
