import ./merges { collect, merged }
import ./sketches { tree }

test "the first export sets the order, and what's new goes at the end of its folder" {
  expect merged(["a Work[ b Tax[ c ] d ] e", "f Work[ Tax[ g c ] h ] a"])
    == "a Work[ b Tax[ c g ] d h ] e f"
}

test "equivalent addresses become one link, even within an export" {
  expect make_plan(collect(["a?gclid=1@5 %61@9|Apples", "a@7"])).entries == tree("%61@5|Apples")
}

test "a link goes to the most specific folder that it was in" {
  (exports, expected) = each(
    (["a", "Food[ a ]"], "Food[ a ]"),
    (["Food[ a b ]", "Food[ Pies[ a ] ]"], "Food[ b Pies[ a ] ]"),
    // The toolbar and catch-all folders don't make a path more specific.
    (["*Bar[ Misc[ a b ] ]", "Food[ a c d ]"], "Bar[ Misc[ b ] ] Food[ a c d ]"),
    (["Imported[ Pies[ a b ] ]", "Food[ a c d ]"], "Imported[ Pies[ b ] ] Food[ a c d ]"),
    (["a", "*Bar[ a b ]"], "Bar[ a b ]"),
    // Between equals, the smaller folder wins, and then the first.
    (["Food[ a b c ]", "Pies[ a d ]"], "Food[ b c ] Pies[ a d ]"),
    (["Food[ a b ]", "Pies[ a c ]"], "Food[ a b ] Pies[ c ]"),
  )
  expect merged(exports) == expected
}

test "a folder that the merge empties is left out, but one that was always empty stays" {
  expect merged(["Food[ a ]", "Imported[ Misc[ a ] ]"]) == "Food[ a ]"
  expect merged(["Food[ a ]", "Misc[ a Later[ ] ]"]) == "Food[ a ] Misc[ Later[ ] ]"
}

expect merged(["", ""]) == ""
