test "an alias gives way to the first name in its row, whatever its case" {
  aliases = read("a", "Technology | tech | Old  Computers\nTechnology | IT\n- | Blogroll")
  for name in ["TECH", "old computers", "it", "technology"] {
    expect aliases.preferred(name) == "Technology"
  }

  expect aliases.preferred("blogroll") is none
  expect aliases.preferred("Food") == "Food"
}

test "a carriage return ends a row" {
  expect read("a", "Technology | Tech\rFood | Cooking\r").preferred("Cooking") == "Food"
}

fn mistake_in(text: Str) -> Text {
  _ = read("a", text) catch problem { return problem.text() }
  "none"
}

test mistake_in {
  ""                              => "none"
  "Food"                          => "none"
  "Food | | Cooking"              => "a:1: a folder's name is missing"
  "Food | Baking\nCraft | baking" => `a:2: "baking" is already in the row for "Food"`
  "Food | Baking\nBaking | Bread" => `a:2: "Baking" is already in the row for "Food"`
  "Baking | Bread\nFood | Baking" => `a:2: "Baking" is already in the row for "Baking"`
}
