fn Tree.enter_path(edit self, path: Str) -> FolderId? {
  known = aliases.read("aliases", "Technology | Tech | Computers\n- | Blogroll")
  var folder: FolderId? = none
  for name in path.split('/') { folder = @enter(folder, name, known) }
  folder
}

fn is_one_folder(a: Str, b: Str) -> Bool {
  var tree = Tree.new()
  first = tree.enter_path(a)
  first == tree.enter_path(b)
}

test is_one_folder {
  "Café", "CAFE\u{301}"           => true
  "Tech/Retro", "computers/retro" => true
  "Tech/Computers", "Technology"  => true
  "Blogroll/Food", "Food"         => true
  "Tech/Retro", "Games/Retro"     => false
  "Tech/Retro", "Retro"           => false
  "Tech/Retro", "Tech"            => false
}

test "a folder keeps the alias list's spelling, or else its first" {
  var tree = Tree.new()
  for path in ["tech/old Web", "Computers/Old web", "Blogroll"] { _ = tree.enter_path(path) }
  expect tree.folders.map(folder => folder.name) == ["Technology", "old Web"]
}
