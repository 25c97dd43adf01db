// Lemmas about the paths of folders.
part of folders

// Two folders never have one path, so the votes for a path can't be split between them.
pub proof fn paths_tell_folders_apart(tree: Tree, a: FolderId?, b: FolderId?) {
  require has_folder(tree.folders, a), has_folder(tree.folders, b)
  claim (path_of(tree.folders, a) == path_of(tree.folders, b)) == (a == b)
  decreases (a else -1) + 1

  if a is some(first) and b is some(second) {
    paths_tell_folders_apart(tree, tree.folders[first].parent, tree.folders[second].parent)
  }
}

// Adding folders changes no path.
pub proof fn path_is_kept(before: [Folder], after: [Folder], id: FolderId?) {
  require before.is_prefix_of(after), has_folder(before, id)
  claim path_of(after, id) == path_of(before, id)
  decreases (id else -1) + 1

  if id is some(at) and (before[at].parent else -1) < at {
    path_is_kept(before, after, before[at].parent)
  }
}
