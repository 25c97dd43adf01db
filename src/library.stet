// The saved copies that the curators' lists lead to, and the includes between them.
import graph { Graph }
import io
import ./blogroll { Blogroll, Place }
import ./index { Index, ListId, SavedList }
import ./moves { Moves }
import ./problem { Problem }

// An include whose list was found in the index.
pub data Inclusion { place: Place, line: Int, list: ListId }

// This is empty for a list that nothing leads to, or that couldn't be read.
pub data SavedCopy {
  has_curator: Bool,
  blogroll: Blogroll = Blogroll {},
  inclusions: List<Inclusion> = [],
}

// `copies` has an item for each list in the index.
pub data Library { copies: List<SavedCopy>, problems: List<Problem> }

// Tells a copy that isn't there to be read from a failure of the machine, such as a bad disk.
pub fn is_out_of_reach(failure: io.Error) -> Bool {
  failure.reason is :missing | :denied | :not_folder | :is_folder | :not_file | :link | :invalid
}

// Reads each list once, however many others include it. One that's out of reach is a problem, and
// doesn't stop the rest. Any other failure does, so that it can't cost a good directory its links.
pub fn load(index: Index, moves: Moves, read_file: fn(Str) -> List<u8> fails io.Error) -> Library {
  // weave.stet goes by this to tell whose lists an include may take in.
  claim if succeeds {
    result.copies.size == index.lists.size and every list, saved in index.lists {
      result.copies[list].has_curator == not saved.curators.is_empty()
    }
  }

  var library = Library {
    copies: index.lists.map(saved => SavedCopy { has_curator: not saved.curators.is_empty() }),
    problems: [],
  }

  var wanted = Set<ListId>(), done = 0
  for list, saved_copy in library.copies {
    if saved_copy.has_curator { wanted.add(list) }
  }

  while done < wanted.size {
    list = wanted.key_at(done)
    done += 1
    saved = index.lists[list]
    bytes = read_file(saved.file) catch e {
      if not is_out_of_reach(e) { fail e }
      library.problems.push(Problem { file: saved.file, message: "can't be read: {e.reason}" })
      continue
    }

    library.store(index, list, blogroll.read(saved.file, saved.address, bytes, moves))
    for inclusion in library.copies[list].inclusions { wanted.add(inclusion.list) }
  }

  library.problems.append(circular_includes(index, library.copies))
  library
}

fn Library.store(edit self, index: Index, list: ListId, take contents: Blogroll) {
  @problems.extend(contents.problems)
  for include in contents.includes {
    if index.find(include.address) is some(found) {
      @copies[list].inclusions.push(Inclusion {
        place: include.place,
        line: include.line,
        list: found,
      })
    } else {
      message = "the included list {include.address.text()} isn't in the index"
      @problems.push(Problem { file: index.lists[list].file, line: include.line, message })
    }
  }

  @copies[list].blogroll = contents
}

// Reports every include that's part of a circle, since removing any of them may be the mend.
fn circular_includes(index: Index, copies: [SavedCopy]) -> List<Problem> {
  components = Graph.of_lists(
    copies.map(each => each.inclusions.map(inclusion => Int(inclusion.list)))
  ).strongly_connected_components()
  var problems = List<Problem>()
  for list, saved_copy in copies {
    for inclusion in saved_copy.inclusions {
      if components.root_of(inclusion.list) == components.root_of(list) {
        message = "circular include: {index.lists[inclusion.list].file} leads back to this list"
        problems.push(Problem { file: index.lists[list].file, line: inclusion.line, message })
      }
    }
  }

  problems
}
