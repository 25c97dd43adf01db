// The directory's folders, into which those of all the lists are merged.
import unicode
import ./aliases { Aliases }

// A position in the tree's `folders`.
pub type FolderId = Size

// `name` is the first spelling that was met, and `key` is what all its spellings have in common.
pub data Folder { parent: FolderId?, name: Text, key: Text }

pub type Tree {
  pub readonly folders: List<Folder> = [],
  ids: Map<(FolderId?, Text), FolderId> = Map(),
}

pub fn Tree.new() -> Tree { Tree {} }

// Returns the folder that a list means by `written` inside `parent`, and adds it if it's new. None
// stands for the top level. A folder that's named like its parent is that parent, or else aliases
// would turn Tech/Computers into Technology/Technology.
pub fn Tree.enter(edit self, parent: FolderId?, written: Str, aliases: Aliases) -> FolderId? {
  name = aliases.preferred(written) else return parent
  key = unicode.name_key(name)
  if parent is some(id) and @folders[id].key == key { return parent }

  folder = @ids.get_or_insert((parent, key), @folders.size)
  if folder == @folders.size { @folders.push(Folder { parent, name, key }) }
  folder
}
