// The lemmas behind layout.stet's claims.
part of layout

spec fn Contents.count_of(self, step: Step) -> Int {
  match step {
    :folder_start(folder) => @folders.count_of(folder)
    :site(at) => @sites.count_of(at)
    :folder_end => 0
  }
}

spec fn count_in(contents: Map<FolderId?, Contents>, place: FolderId?, step: Step) -> Int {
  if contents.get(place) is some(inside) { inside.count_of(step) } else { 0 }
}

// Whether each of the first `sites` sites is in its own place and no other, and so is each folder
// from `first` on that has any contents.
spec fn is_arranged(
  woven: Woven,
  contents: Map<FolderId?, Contents>,
  sites: Int,
  first: Int,
) -> Bool {
  contents.has(none)
    and (every place, _ in contents { folders.has_folder(woven.tree.folders, place) })
    and every place: FolderId? {
      (every at: Size {
        count_in(contents, place, :site(at)) == Int(at < sites and belongs(woven, :site(at), place))
      })
        and every id: FolderId {
          count_in(contents, place, :folder_start(id))
            == Int(id >= first and contents.has(id) and belongs(woven, :folder_start(id), place))
        }
    }
}

proof fn winner_is_a_folder(woven: Woven, at: Size) {
  require woven.is_whole(), at < woven.directory.sites.size
  claim folders.has_folder(woven.tree.folders, woven.directory.sites.value_at(at).ballot.winner())
}

proof fn steps_are_counted(ids: [FolderId], sites: [Size]) {
  claim every step: Step {
    ids.map(id => Step.folder_start(id)).count_of(step)
      == if step is :folder_start(id) { ids.count_of(id) } else { 0 }
  }

  claim every step: Step {
    sites.map(at => Step.site(at)).count_of(step)
      == if step is :site(at) { sites.count_of(at) } else { 0 }
  }
}

spec fn are_in_place(woven: Woven, steps: [Step]) -> Bool {
  last = steps.last() else return true
  before = steps[..steps.size - 1]
  are_in_place(woven, before) and belongs(woven, last, open_after(before).last())
}

proof fn each_is_in_place(woven: Woven, steps: [Step]) {
  require are_in_place(woven, steps)
  claim every at, step in steps { belongs(woven, step, open_after(steps[..at]).last()) }
  decreases steps.size

  if steps.size > 0 {
    before = steps[..steps.size - 1]
    each_is_in_place(woven, before)
  }
}

// Whether each step on the stack will be in its place when it comes off, and no folder stay open.
spec fn fits(woven: Woven, pending: [Step], open: [FolderId]) -> Bool {
  decreases pending.size

  next = pending.last() else return open.is_empty()
  rest = pending[..pending.size - 1]
  belongs(woven, next, open.last())
    and fits(woven, rest, if next is :folder_end { open[..open.size - 1] } else { open })
}

proof fn more_fit(woven: Woven, before: [Step], after: [Step], open: [FolderId]) {
  require fits(woven, before, open), before.is_prefix_of(after)
  require every step: Step {
    if after[before.size..].count_of(step) > 0 {
      step is not :folder_end and belongs(woven, step, open.last())
    }
  }

  claim fits(woven, after, open)
  decreases after.size

  if after.size > before.size {
    rest = after[..after.size - 1]
    more_fit(woven, before, rest, open)
  }
}

// Where a site or a folder belongs.
spec fn home_of(woven: Woven, step: Step) -> FolderId? {
  match step {
    :folder_start(folder) => (try woven.tree.folders.get(folder)).parent
    :site(at) => if at < woven.directory.sites.size {
      woven.directory.sites.value_at(at).ballot.winner()
    } else {
      none
    }
    :folder_end => none
  }
}

// Whether each site and folder is done or pending as many times as its home has started.
spec fn are_counted(
  woven: Woven,
  contents: Map<FolderId?, Contents>,
  done: [Step],
  pending: [Step],
) -> Bool {
  every step: Step {
    home = home_of(woven, step)
    starts = if home is some(folder) { done.count_of(:folder_start(folder)) } else { 1 }
    step is :folder_end
      or done.count_of(step) + pending.count_of(step)
        == if count_in(contents, home, step) > 0 { starts } else { 0 }
  }
}

proof fn step_is_counted(
  woven: Woven,
  contents: Map<FolderId?, Contents>,
  done: [Step],
  pending: [Step],
) {
  require are_counted(woven, contents, done, pending), pending.size > 0
  require pending[pending.size - 1] is not :folder_start(_)
  claim are_counted(
    woven,
    contents,
    done + [pending[pending.size - 1]],
    pending[..pending.size - 1],
  )
}

proof fn start_is_counted(
  woven: Woven,
  contents: Map<FolderId?, Contents>,
  done: [Step],
  pending: [Step],
  folder: FolderId,
  after: [Step],
) {
  require is_arranged(woven, contents, woven.directory.sites.size, 0)
  require are_counted(woven, contents, done, pending), pending.last() == :folder_start(folder)
  require (pending[..pending.size - 1] + [:folder_end]).is_prefix_of(after)
  require every step: Step {
    after[pending.size..].count_of(step) == count_in(contents, folder, step)
  }

  claim are_counted(woven, contents, done + [:folder_start(folder)], after)

  prove every step: Step {
    count_in(contents, folder, step)
      == Int(home_of(woven, step) == folder and count_in(contents, home_of(woven, step), step) > 0)
  }
}

proof fn all_are_shown(woven: Woven, contents: Map<FolderId?, Contents>, steps: [Step]) {
  require is_arranged(woven, contents, woven.directory.sites.size, 0)
  require are_counted(woven, contents, steps, [])
  claim every at in 0..woven.directory.sites.size { steps.count_of(:site(at)) == 1 }
  claim every folder: FolderId { steps.count_of(:folder_start(folder)) <= 1 }

  prove every folder: FolderId {
    steps.count_of(:folder_start(folder)) == Int(contents.has(folder))
  } by {
    folder_is_shown(woven, contents, steps, folder)
  }
}

proof fn folder_is_shown(
  woven: Woven,
  contents: Map<FolderId?, Contents>,
  steps: [Step],
  folder: FolderId,
) {
  require is_arranged(woven, contents, woven.directory.sites.size, 0)
  require are_counted(woven, contents, steps, [])
  claim steps.count_of(:folder_start(folder)) == Int(contents.has(folder))
  decreases folder

  home = home_of(woven, :folder_start(folder))
  if home is some(parent) { folder_is_shown(woven, contents, steps, parent) }
}
