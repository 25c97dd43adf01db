// weave SAVED OUT [--aliases FILE] [--corrections FILE] [--feeds]
//
// This module has all the file access. The others take bytes and return text.
import cli
import io
import system
import ./aliases { Aliases }
import ./corrections { Corrections }
import ./index { Index }
import ./library
import ./output
import ./problem { Problem }
import ./summary { Summary }
import ./weave

const index_name = "index.txt"
const outline_name = "directory.opml"
const seeds_name = "seeds.txt"

// Weaves saved OPML blogrolls into one outline with credits, and a list of seed addresses.
data Options {
  // the folder of saved lists. Its index.txt has lines of ADDRESS | FILE | CURATOR
  saved: cli.File,
  out: cli.File,       // the folder to write directory.opml and seeds.txt in
  aliases: cli.File?,  // folder names that mean the same, as lines of NAME | ALIAS | ALIAS
  // moved and unwanted sites, as lines of move | OLD | NEW, or block | ADDRESS
  corrections: cli.File?,
  feeds: Bool,  // put each site's feed in seeds.txt too
}

Options is cli.Cli {
  saved as "SAVED", out as "OUT", aliases as "--aliases FILE", corrections as "--corrections FILE"
}

// The files that the user writes. A mistake in one stops the run, unlike one in a saved copy.
data Inputs { index: Index, aliases: Aliases, corrections: Corrections }

data WriteFailed { cause: io.Error }

// Only `run` changes any file, and only by way of `write`.
claim never uses files except [files.read, write]
claim never uses write except [run]

fn run(options: Options) -> Summary {
  // Nothing is written until every input has been checked against the outputs.
  claim before write(out, _, _) {
    out == options.out.path()
      and last read_inputs(options) returned inputs
      and were_all_checked(options, inputs.index)
  }

  // What's written is the outline and the seeds of the lists that were loaded, less what's blocked.
  claim before write(_, outline, seeds) {
    last read_inputs(options) returned inputs
      and last library.load(inputs.index, moves, _) returned loaded
      and identical(moves, inputs.corrections.moves)
      and last weave.Woven.without(merged, blocks) returned kept
      and identical(merged, weave.weave(inputs.index, loaded.copies, inputs.aliases))
      and identical(blocks, inputs.corrections.blocks)
      and outline == output.outline(kept, inputs.index.curators)
      and seeds == output.seeds(kept.directory, options.feeds).text
  }

  // A run only succeeds if it wrote, and then it counts every problem that the lists had.
  claim if succeeds {
    write returned _
      and last library.load returned loaded
      and result.problems == loaded.problems.size
  }

  inputs = read_inputs(options)
  refuse_to_overwrite_inputs(options, inputs.index)

  saved = options.saved.path()
  moves = inputs.corrections.moves
  loaded = library.load(inputs.index, moves, file => io.read(copy_path(saved, file)))
  for problem in loaded.problems { print_message(problem.text()) }

  merged = weave.weave(inputs.index, loaded.copies, inputs.aliases)
  merged_count = merged.directory.sites.size
  blocks = inputs.corrections.blocks
  kept = merged.without(blocks)
  kept_count = kept.directory.sites.size

  outline = output.outline(kept, inputs.index.curators)
  seeds = output.seeds(kept.directory, options.feeds)
  write(options.out.path(), outline, seeds.text) catch cause { fail WriteFailed { cause } }

  Summary {
    sites: kept_count,
    feeds: if options.feeds { seeds.feed_count } else { none },
    curators: inputs.index.curators.size,
    problems: loaded.problems.size,
    blocked: if options.corrections is none { none } else { merged_count - kept_count },
  }
}

fn read_inputs(options: Options) -> Inputs {
  claim if succeeds {
    last index.read returned given_index
      and identical(result.index, given_index)
      and last read_corrections(options) returned given_corrections
      and identical(result.corrections, given_corrections)
  }

  Inputs {
    index: index.read(index_name, io.read(index_path(options.saved.path()))),
    aliases: read_aliases(options),
    corrections: read_corrections(options),
  }
}

fn read_aliases(options: Options) -> Aliases {
  file = options.aliases else return aliases.empty()
  aliases.read(file.text(), io.read(file.path()))
}

fn read_corrections(options: Options) -> Corrections {
  file = options.corrections else return corrections.empty()
  corrections.read(file.text(), io.read(file.path()))
}

fn index_path(saved: Path) -> Path { "{saved}/{index_name}" }
fn output_path(out: Path, name: Str) -> Path { "{out}/{name}" }

fn copy_path(saved: Path, file: Str) -> Path {
  saved.inside(file) else fail io.error(saved, :invalid)
}

fn refuse_to_overwrite_inputs(options: Options, index: Index) {
  claim if succeeds { were_all_checked(options, index) }

  (saved, out) = (options.saved.path(), options.out.path())
  refuse_to_overwrite(index_path(saved), out)
  if options.aliases is some(file) { refuse_to_overwrite(file.path(), out) }
  if options.corrections is some(file) { refuse_to_overwrite(file.path(), out) }
  for list in index.lists { refuse_to_overwrite_copy(saved, list.file, out) }
}

// Whether the index, the alias list, the corrections and each saved copy have passed their checks.
spec fn were_all_checked(options: Options, index: Index) -> Bool {
  saved = options.saved.path()
  out = options.out.path()
  refuse_to_overwrite(index_path(saved), out) returned _
    and (if options.aliases is some(file) { refuse_to_overwrite(file.path(), out) returned _ })
    and (if options.corrections is some(file) { refuse_to_overwrite(file.path(), out) returned _ })
    and every list in index.lists { refuse_to_overwrite_copy(saved, list.file, out) returned _ }
}

fn refuse_to_overwrite(input: Path, out: Path) {
  claim if succeeds {
    io.is_same_file(input, output_path(out, outline_name)) returned false
      and io.is_same_file(input, output_path(out, seeds_name)) returned false
  }

  for name in [outline_name, seeds_name] {
    if io.is_same_file(input, output_path(out, name)) {
      fail Problem {
        file: name,
        message: "this is one of the inputs, so choose another OUT folder",
      }
    }
  }
}

// A copy that's out of reach, such as a link that leaves the saved folder, could be any file.
fn refuse_to_overwrite_copy(saved: Path, file: Str, out: Path) {
  // The copy was found to be neither output, or else there's no output to replace.
  claim if succeeds {
    (last copy_path(saved, file) returned path and refuse_to_overwrite(path, out) returned _)
      or (io.exists(output_path(out, outline_name)) returned false
        and io.exists(output_path(out, seeds_name)) returned false)
  }

  refuse_to_overwrite(copy_path(saved, file), out) catch io.Error(e) {
    if not library.is_out_of_reach(e) { fail e }
    if io.exists(output_path(out, outline_name)) or io.exists(output_path(out, seeds_name)) {
      message = "this may lead to one of OUT's files, so put the list itself in SAVED ({e.reason})"
      fail Problem { file, message }
    }
  }
}

fn write(out: Path, outline: Str, seeds: Str) {
  claim never uses files except [io.make_folders, io.lock, io.save]
  claim before io.save(path, bytes, _) {
    (path == output_path(out, outline_name) and bytes == outline.bytes)
      or (path == output_path(out, seeds_name) and bytes == seeds.bytes)
  }

  claim if succeeds {
    io.save(output_path(out, outline_name), outline.bytes, _) returned _
      and io.save(output_path(out, seeds_name), seeds.bytes, _) returned _
  }

  io.make_folders(out)
  _lock = io.lock("{out}/")  // Without this, two runs at once could leave one file from each.
  io.save(output_path(out, outline_name), outline)
  io.save(output_path(out, seeds_name), seeds)
}

// Messages quote other people's files, so control characters are escaped.
fn print_message(message: Str) { Log.line("weave: {system.unquoted_line(message)}") }

fn main() -> u8 {
  // A run only counts as clean if no list had a problem.
  claim every run(_) returned summary { (result == 0) == (summary.problems == 0) }

  options = cli.read<Options>("weave") catch e { return cli.report(e) }
  summary = run(options) catch failure {
    (exit_code, message): (u8, Text) = match failure {
      Problem(problem) => (2, problem.text())
      io.Error(cause) => (2, cause.unquoted())
      WriteFailed(failed) => (3, "can't write the output: {failed.cause.unquoted()}")
    }

    print_message(message)
    return exit_code
  }

  print_message(summary.message())
  if summary.problems == 0 { 0 } else { 1 }
}
