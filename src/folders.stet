// The directory's folders, into which those of all the lists are merged.
part proofs/folders

import unicode
import ./aliases { Aliases }

// A position in the tree's `folders`.
pub type FolderId = Size

// `name` is the first spelling that was met, and `key` is what all its spellings have in common.
pub data Folder { parent: FolderId?, name: Text, key: Text }

pub type Tree {
  pub readonly folders: List<Folder> = [],
  ids: Map<(FolderId?, Text), FolderId> = Map(),
}
  claim every id, folder in @folders { (folder.parent else -1) < id }
  claim every id, folder in @folders { @ids.get((folder.parent, folder.key)) == id }
  claim every (parent, key), id in @ids {
    id < @folders.size and @folders[id].parent == parent and @folders[id].key == key
  }

pub fn Tree.new() -> Tree { Tree {} }

// Whether this is one of the folders, or the top level.
pub spec fn has_folder(folders: [Folder], id: FolderId?) -> Bool { (id else -1) < folders.size }

// The keys of the folders from the top level down to this one.
pub spec fn path_of(folders: [Folder], id: FolderId?) -> [Text] {
  decreases (id else -1) + 1

  at = id else return []
  folder = folders.get(at) else return []
  if (folder.parent else -1) < at {
    path_of(folders, folder.parent) + [folder.key]
  } else {
    [folder.key]
  }
}

pub spec fn path_inside(outer: [Text], key: Text) -> [Text] {
  if outer.last() == key { outer } else { outer + [key] }
}

// Returns the folder that a list means by `written` inside `parent`, and adds it if it's new. None
// stands for the top level. A folder that's named like its parent is that parent, or else aliases
// would turn Tech/Computers into Technology/Technology.
pub fn Tree.enter(edit self, parent: FolderId?, written: Str, aliases: Aliases) -> FolderId? {
  require (parent else -1) < @folders.size
  claim has_folder(@folders, result)
  claim if name_and_key(written, aliases) is some((_, key)) {
    path_of(@folders, result) == path_inside(path_of(old @folders, parent), key)
  } else {
    result == parent
  }

  claim (old @folders).is_prefix_of(@folders)

  (name, key) = name_and_key(written, aliases) else return parent
  if parent is some(id) and @folders[id].key == key { return parent }

  spec before = @folders
  folder = @ids.get_or_insert((parent, key), @folders.size)
  if folder == @folders.size { @folders.push(Folder { parent, name, key }) }
  proof path_is_kept(before, @folders, parent)
  folder
}

// Returns none for a name that the aliases say is no folder.
pub fn name_and_key(written: Str, aliases: Aliases) -> (Text, Text)? {
  name = try aliases.preferred(written)
  key = unicode.name_key(name)
  (name, key)
}
