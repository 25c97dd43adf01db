// Puts the directory's folders and sites in the order of the outline.
part proofs/layout

import unicode
import ./directory { Site }
import ./folders { FolderId }
import ./weave { Woven }

// A line of the outline. A site is a position in the directory.
pub type Step = folder_start(FolderId) | site(Size) | folder_end

// What's directly in a folder, or at the top level.
data Contents { folders: List<FolderId> = [], sites: List<Size> = [] }

// The folders that have started and not ended, from the outermost in.
pub spec fn open_after(steps: [Step]) -> [FolderId] {
  last = steps.last() else return []
  open = open_after(steps[..steps.size - 1])
  match last {
    :folder_start(folder) => open + [folder]
    :site(_) => open
    :folder_end => if open.is_empty() { open } else { open[..open.size - 1] }
  }
}

// Whether a step belongs directly in `place`: a site in the folder that won its vote, and a folder
// in its parent. Any folder may end, but the top level can't.
pub spec fn belongs(woven: Woven, step: Step, place: FolderId?) -> Bool {
  match step {
    :folder_start(folder) => woven.tree.folders.get(folder) is some(known) and known.parent == place
    :site(at) => at < woven.directory.sites.size
      and woven.directory.sites.value_at(at).ballot.winner() == place
    :folder_end => place is not none
  }
}

pub fn steps_of(woven: Woven) -> List<Step> {
  proved require woven.is_whole()

  // Each site appears once, and no folder appears twice.
  claim every at in 0..woven.directory.sites.size { result.count_of(:site(at)) == 1 }
  claim every folder: FolderId { result.count_of(:folder_start(folder)) <= 1 }

  // Each is where it belongs, and every folder ends.
  claim every at, step in result { belongs(woven, step, open_after(result[..at]).last()) }
  claim open_after(result).is_empty()

  // This keeps its own stack, since the lists decide how deep folders go.
  contents = arrange(woven)
  var steps = List<Step>(), pending = List<Step>()
  schedule(edit pending, woven, contents[none])
  proof more_fit(woven, [], pending, [])
  while not pending.is_empty() {
    invariant are_in_place(woven, steps) and fits(woven, pending, open_after(steps))
    invariant are_counted(woven, contents, steps, pending)

    spec (had, waiting) = (steps, pending)
    step = pending.remove(pending.size - 1)
    steps.push(step)
    prove steps[..steps.size - 1] == had
    if step is :folder_start(folder) {
      pending.push(:folder_end)
      spec before = pending
      prove before[..before.size - 1] == waiting[..waiting.size - 1]
      prove fits(woven, before, open_after(steps))
      schedule(edit pending, woven, contents[folder])
      proof more_fit(woven, before, pending, open_after(steps))
      proof start_is_counted(woven, contents, had, waiting, folder, pending)
    } else {
      proof step_is_counted(woven, contents, had, waiting)
    }
  }

  proof all_are_shown(woven, contents, steps)
  proof each_is_in_place(woven, steps)
  steps
}

// Puts each site in the folder that won its vote. A folder with no site below it is left out.
fn arrange(woven: Woven) -> Map<FolderId?, Contents> {
  proved require woven.is_whole()
  claim is_arranged(woven, result, woven.directory.sites.size, 0)

  var contents = Map<FolderId?, Contents>()
  contents[none] = Contents {}
  for at in 0..woven.directory.sites.size {
    invariant is_arranged(woven, contents, at, woven.tree.folders.size)

    winner = woven.directory.sites.value_at(at).ballot.winner()
    proof winner_is_a_folder(woven, at)
    contents.get_or_insert(winner, Contents {}).sites.push(at)
  }

  // A folder comes after its parent in the tree, so this meets it first.
  for id, folder in reverse woven.tree.folders {
    invariant is_arranged(woven, contents, woven.directory.sites.size, id)

    if contents.has(id) {
      contents.get_or_insert(folder.parent, Contents {}).folders.push(id)
    }
  }

  contents
}

// Stacks up a folder's contents, so that its folders come off first and then its sites, by name.
fn schedule(edit pending: List<Step>, woven: Woven, contents: Contents) {
  claim (old pending).is_prefix_of(pending)
  claim every step: Step {
    pending[(old pending).size..].count_of(step) == contents.count_of(step)
  }

  sites = sites_by_name(woven, contents.sites)
  folders = contents.folders.sorted_by(id => woven.tree.folders[id].key[..])
  steps = folders.map(id => Step.folder_start(id)) + sites.map(at => Step.site(at))
  proof steps_are_counted(folders, sites)
  pending.append(steps.reversed())
}

fn sites_by_name(woven: Woven, sites: [Size]) -> List<Size> {
  claim is_permutation(result, sites)

  named = sites.map(at => {
    site = woven.directory.sites.value_at(at)
    (unicode.name_key(title_of(site)), site.link.page.text(), at)
  })

  prove named.map(each => each.2) == sites
  named.sorted().map(each => each.2)
}

pub fn title_of(site: Site) -> Text {
  if site.link.title.is_empty() { site.link.page.text() } else { site.link.title }
}
