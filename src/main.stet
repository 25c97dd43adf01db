// weave SAVED OUT [--aliases FILE] [--corrections FILE] [--feeds]
//
// This module has all the file access. The others take bytes and return text.
import cli
import io
import system
import ./aliases
import ./corrections
import ./index
import ./library
import ./output
import ./problem { Problem }
import ./summary { Summary }
import ./weave

const index_name = "index.txt"
const outline_name = "directory.opml"
const seeds_name = "seeds.txt"

// Weaves saved OPML blogrolls into one outline with credits, and a list of seed addresses.
data Options {
  // the folder of saved lists. Its index.txt has lines of ADDRESS | FILE | CURATOR
  saved: cli.File,
  out: cli.File,       // the folder to write directory.opml and seeds.txt in
  aliases: cli.File?,  // folder names that mean the same, as lines of NAME | ALIAS | ALIAS
  // moved and unwanted sites, as lines of move | OLD | NEW, or block | ADDRESS
  corrections: cli.File?,
  feeds: Bool,  // put each site's feed in seeds.txt too
}

Options is cli.Cli {
  saved as "SAVED", out as "OUT", aliases as "--aliases FILE", corrections as "--corrections FILE"
}

data WriteFailed { cause: io.Error }

// Only `run` changes any file, and only by way of `write`.
claim never uses files except [files.read, write]
claim never uses write except [run]

// Returns whether every list was read without a problem.
fn run(
  saved: Path,
  out: Path,
  alias_file: cli.File?,
  corrections_file: cli.File?,
  with_feeds: Bool,
) -> Bool {
  // Nothing is written until every input has been checked against the outputs.
  claim before write(into, _, _) {
    into == out
      and refuse_to_overwrite(index_path(saved), out) returned _
      and (if alias_file is some(file) { refuse_to_overwrite(file.path(), out) returned _ })
      and (if corrections_file is some(file) { refuse_to_overwrite(file.path(), out) returned _ })
      and any index.read(_, _) returned known {
        every list in known.lists { refuse_to_overwrite_copy(saved, list.file, out) returned _ }
      }
  }

  // What's written is the outline and the seeds of the lists that were loaded, less what's blocked.
  claim before write(_, outline, seeds) {
    last library.load(known, moves, _) returned loaded
      and last weave.weave(used, copies, _) returned woven
      and last weave.Woven.without(whole, blocks) returned kept
      and identical(used, known)
      and identical(copies, loaded.copies)
      and identical(whole, woven)
      and last read_corrections(corrections_file) returned given
      and identical(moves, given.moves)
      and identical(blocks, given.blocks)
      and outline == output.outline(kept, known.curators)
      and seeds == output.seeds(kept.directory, with_feeds).text
  }

  // A run only counts as clean if it wrote, and no list had a problem.
  claim if succeeds {
    write returned _ and last library.load returned loaded and result == loaded.problems.is_empty()
  }

  lists = index.read(index_name, io.read(index_path(saved)))
  known_aliases = if alias_file is some(file) {
    aliases.read(file.text(), io.read(file.path()))
  } else {
    aliases.empty()
  }

  fixes = read_corrections(corrections_file)

  refuse_to_overwrite(index_path(saved), out)
  if alias_file is some(file) { refuse_to_overwrite(file.path(), out) }
  if corrections_file is some(file) { refuse_to_overwrite(file.path(), out) }
  for at, list in lists.lists {
    invariant every earlier in lists.lists[..at] {
      refuse_to_overwrite_copy(saved, earlier.file, out) returned _
    }

    refuse_to_overwrite_copy(saved, list.file, out)
  }

  loaded = library.load(lists, fixes.moves, file => io.read(copy_path(saved, file)))
  for problem in loaded.problems { print_message(problem.text()) }

  merged = weave.weave(lists, loaded.copies, known_aliases)
  merged_count = merged.directory.sites.size
  woven = merged.without(fixes.blocks)
  outline = output.outline(woven, lists.curators)
  seeds = output.seeds(woven.directory, with_feeds)
  write(out, outline, seeds.text) catch cause { fail WriteFailed { cause } }

  summary = Summary {
    sites: woven.directory.sites.size,
    feeds: if with_feeds { seeds.feed_count } else { none },
    curators: lists.curators.size,
    problems: loaded.problems.size,
    blocked: if corrections_file is none {
      none
    } else {
      merged_count - woven.directory.sites.size
    },
  }

  print_message(summary.message())
  loaded.problems.is_empty()
}

fn read_corrections(given: cli.File?) -> corrections.Corrections {
  file = given else return corrections.empty()
  corrections.read(file.text(), io.read(file.path()))
}

fn index_path(saved: Path) -> Path { "{saved}/{index_name}" }
fn output_path(out: Path, name: Str) -> Path { "{out}/{name}" }

fn copy_path(saved: Path, file: Str) -> Path {
  saved.inside(file) else fail io.error(saved, :invalid)
}

fn refuse_to_overwrite(input: Path, out: Path) {
  claim if succeeds {
    io.is_same_file(input, output_path(out, outline_name)) returned false
      and io.is_same_file(input, output_path(out, seeds_name)) returned false
  }

  for name in [outline_name, seeds_name] {
    if io.is_same_file(input, output_path(out, name)) {
      fail Problem {
        file: name,
        message: "this is one of the inputs, so choose another OUT folder",
      }
    }
  }
}

// A copy that's out of reach, such as a link that leaves the saved folder, could be any file.
fn refuse_to_overwrite_copy(saved: Path, file: Str, out: Path) {
  // The copy was found to be neither output, or else there's no output to replace.
  claim if succeeds {
    (last copy_path(saved, file) returned path and refuse_to_overwrite(path, out) returned _)
      or (io.exists(output_path(out, outline_name)) returned false
        and io.exists(output_path(out, seeds_name)) returned false)
  }

  refuse_to_overwrite(copy_path(saved, file), out) catch io.Error(e) {
    if not library.is_out_of_reach(e) { fail e }
    if io.exists(output_path(out, outline_name)) or io.exists(output_path(out, seeds_name)) {
      message = "this may lead to one of OUT's files, so put the list itself in SAVED ({e.reason})"
      fail Problem { file, message }
    }
  }
}

fn write(out: Path, outline: Str, seeds: Str) {
  claim never uses files except [io.make_folders, io.lock, io.save]
  claim before io.save(path, bytes, _) {
    (path == output_path(out, outline_name) and bytes == outline.bytes)
      or (path == output_path(out, seeds_name) and bytes == seeds.bytes)
  }

  claim if succeeds {
    io.save(output_path(out, outline_name), outline.bytes, _) returned _
      and io.save(output_path(out, seeds_name), seeds.bytes, _) returned _
  }

  io.make_folders(out)
  _lock = io.lock("{out}/")  // Without this, two runs at once could leave one file from each.
  io.save(output_path(out, outline_name), outline)
  io.save(output_path(out, seeds_name), seeds)
}

// Messages quote other people's files, so control characters are escaped.
fn print_message(message: Str) { Log.line("weave: {system.unquoted_line(message)}") }

fn main() -> u8 {
  options = cli.read<Options>("weave") catch e { return cli.report(e) }
  (saved, out) = (options.saved.path(), options.out.path())
  is_clean = run(saved, out, options.aliases, options.corrections, options.feeds) catch failure {
    (exit_code, message): (u8, Text) = match failure {
      Problem(problem) => (2, problem.text())
      io.Error(cause) => (2, cause.unquoted())
      WriteFailed(failed) => (3, "can't write the output: {failed.cause.unquoted()}")
    }

    print_message(message)
    return exit_code
  }

  if is_clean { 0 } else { 1 }
}
