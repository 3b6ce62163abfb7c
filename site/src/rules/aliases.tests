fn after(renamings: [(Str, Str)]) -> Aliases {
  var aliases = Aliases()
  for (from, to) in renamings { aliases.note_renaming(from, to) }
  aliases
}

test "each of a scene's former codes leads to its current one" {
  aliases = after([("hay", "oats"), ("corn", "barley"), ("oats", "rye")])
  expect ["hay", "oats", "corn"].filter_map(code => aliases.current_code(code))
    == ["rye", "rye", "barley"]
  expect aliases.current_code("rye") is none
}

test "a code that two scenes have had leads to the later, or to the one that isn't forgotten" {
  var aliases = after([("hay", "oats"), ("hay", "rye")])
  expect aliases.current_code("hay") == "rye"
  aliases.forget_scene("rye")
  expect aliases.current_code("hay") == "oats"
}

test "a code that's released leads nowhere, and the scene's others still lead to it" {
  var aliases = after([("hay", "corn"), ("hay", "oats"), ("oats", "rye")])
  aliases.release("hay")
  expect aliases.current_code("hay") is none and aliases.current_code("oats") == "rye"
}
