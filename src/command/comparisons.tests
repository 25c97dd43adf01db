// Compares the whole command with the two slow models, and with itself, on generated lists.
import random
import server/scenarios { CommandResult, read_file, run_command, write_file }
import ./corrections_model { Url, are_refused, draw_rule, draw_url, is_blocked, moved }
import ../main { with_empty_disk }
import ./model { World }
import ./helpers { folder, run_corrected, save_lists, sites_written, titled_sites }

test "the whole command agrees with a plain model" (world: World) with scenarios {
  expect_as_modeled(world)
}

// Drawn worlds are mostly too small for one curator to outvote another.
test "the whole command agrees with the model where many listings overlap" with scenarios {
  var rng = random.new(each(0..100))
  expect_as_modeled(model.busy_world(edit rng))
}

fn expect_as_modeled(world: World) {
  with_empty_disk(() => {
    for (path, text) in world.files() { write_file(path, text) }
    result = run_command("saved out --aliases aliases.txt")

    sites = world.sites()
    expect sites_written().sorted() == sites.sorted()
    expect read_file("out/seeds.txt") == sites.map(site => "{site.address}\n").sorted().join("")

    problems = world.problems()
    lines = result.stderr.lines()
    expect lines[..lines.size - 1].map(line => copy line).sorted() == problems.sorted()
    expect result.exit_code == if problems.is_empty() { 0 } else { 1 }

    expect_feeds_added("saved out --aliases aliases.txt", result, model.site_of)
  })
}

// Repeats the last run with --feeds, which has to add the model's lines and change nothing else.
fn expect_feeds_added(command: Str, plain: CommandResult, site_of: fn(Str) -> Text) {
  (outline, sites) = (read_file("out/directory.opml"), sites_written())
  added = model.feed_lines(sites, site_of)
  feeds = added.size.with_noun("feed", "feeds")
  (start, some(rest)) = plain.stderr.cut_text(" from ") else panic("no summary")

  expect run_command("{command} --feeds")
    == CommandResult { ..plain, stderr: "{start} and {feeds} from {rest}" }
  expect read_file("out/directory.opml") == outline
  expect read_file("out/seeds.txt")
    == (sites.map(site => site.address) + added).sorted().map(line => "{line}\n").join("")
}

test "corrections in any order act as if the lists and the outline were mended" with scenarios {
  var rng = random.new(each(0..150))
  entries = List.filled_by(60, _ => (draw_url(edit rng), draw_url(edit rng)))
  var rules = List.filled_by(6, _ => draw_rule(edit rng))
  with_empty_disk(() => {
    save_entries(entries)
    while are_refused(rules) {
      expect run_corrected(rules.map(rule => rule.line())).exit_code == 2
      expect read_file("out/directory.opml") is none and read_file("out/seeds.txt") is none
      _ = rules.pop()
    }

    mended = entries.map(((page, feed)) => (moved(page, rules), moved(feed, rules)))
    save_entries(mended)
    expect run_command("saved out").exit_code == 0
    merged = titled_sites()
    urls = mended.map(entry => entry.0) + mended.map(entry => entry.1)
    blocked = urls.filter(url => is_blocked(url, rules)).map(url => url.text())
    var left = merged.filter(each => not blocked.has(each.site.address))
    for edit titled in left {
      if blocked.has(titled.site.feed) { titled.site.feed = "" }
    }

    save_entries(entries)
    result = run_corrected(rules.map(rule => rule.line()))
    expect result.exit_code == 0
      and result.stderr.contains("blocked {merged.size - left.size} site")
    expect titled_sites() == left
    expect read_file("out/seeds.txt") == left.map(each => "{each.site.address}\n").sorted().join("")

    outputs = (read_file("out/directory.opml"), read_file("out/seeds.txt"))
    rng.shuffle(edit rules)
    expect run_corrected(rules.map(rule => rule.line())) == result
    expect (read_file("out/directory.opml"), read_file("out/seeds.txt")) == outputs

    sites = Map.of(urls, url => (url.text(), url.site()))
    expect_feeds_added("saved out --corrections fixes.txt", result, address => sites[address])
  })
}

// Gives each curator 20 entries, which are pages, feeds or both. Each has its own title.
fn save_entries(entries: [(Url, Url)]) {
  outlines = List.filled_by(60, at => {
    (page, feed) = ("htmlUrl='{entries[at].0.text()}'", "xmlUrl='{entries[at].1.text()}'")
    addresses = [page, feed, "{page} {feed}"][at % 3]
    folder("Folder {at % 7}", "<outline text='Site {at}' {addresses}/>")
  })

  save_lists([
    ("Ann", outlines[..20].join("")),
    ("Bob", outlines[20..40].join("")),
    ("Cy", outlines[40..].join("")),
  ])
}

test "neither repeating entries nor the order of curators changes a credit" with scenarios {
  var rng = random.new(each(0..40))
  world = model.busy_world(edit rng)
  var changed = World { ..world, entries: world.entries + world.entries[..10] + world.entries[..5] }
  rng.shuffle(edit changed.owners)
  with_empty_disk(() => { expect credits_in(changed) == credits_in(world) })
}

test "naming a curator for a list that only they include changes no folder or credit"
    with scenarios {
  var rng = random.new(each(0..100))
  var world = model.busy_world(edit rng)

  // Includes only lead to lists that are declared later, so none is circular.
  world.entries.retain(entry => {
    :include(next, _, _) = entry.target else return true
    Int(entry.list) < Int(next)
  })

  with_empty_disk(() => {
    before = filings_in(world)
    for named in world.with_a_curator_named_again() { expect filings_in(named) == before }
  })
}

// Runs the command, and returns each site with its folder and credits.
fn filings_in(world: World) -> List<(Text, Text, Text)> {
  for (path, text) in world.files() { write_file(path, text) }
  expect run_command("saved out").exit_code == if world.problems().is_empty() { 0 } else { 1 }
  sites_written().map(site => (model.site_of(site.address), site.folder, site.credits)).sorted()
}

// Returns each site with its curators, in no order, since theirs follows the index.
fn credits_in(world: World) -> List<(Text, Set<Text>)> {
  filings_in(world).map(((site, _, credits)) => {
    (site, Set.of(credits.split_text(" | ").map(name => copy name)))
  })
}
