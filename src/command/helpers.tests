// What the tests of the whole command share: writing lists, running it and reading its outline.
import server/scenarios { CommandResult, read_file, run_command, write_file }
import ./model

pub fn links(pages: [Str]) -> Text {
  pages.map(page => "<outline type='link' url='{page}'/>").join("")
}

pub fn blog(page: Str, feed: Str) -> Text {
  "<outline type='rss' htmlUrl='{page}' xmlUrl='{feed}'/>"
}

pub fn feed_alone(feed: Str) -> Text { "<outline type='rss' xmlUrl='{feed}'/>" }

pub fn folder(name: Str, inside: Str) -> Text { "<outline text='{name}'>{inside}</outline>" }

pub fn address_of_size(size: Size) -> Text { "https://a.example/".pad_end(size, 'x') }

// Each list is a file's name and its outlines. Unless the lines of an `index` are given, a file has
// its curator's name, and Ann's comes from https://ann.example/l.opml.
pub fn save_lists(lists: [(Str, Text)], index: [Text] = []) {
  for (file, outlines) in lists {
    write_file("saved/{file}", "<opml version=\"2.0\"><body>{outlines}\n</body></opml>\n")
  }

  usual = lists.map(((name, _)) => "https://{name}.example/l.opml | {name} | {name}")
  write_file("saved/index.txt", if index.is_empty() { usual.join("\n") } else { index.join("\n") })
}

pub fn run_corrected(lines: [Text]) -> CommandResult {
  write_file("fixes.txt", "# My corrections\n{lines.join("\n")}\n")
  run_command("saved out --corrections fixes.txt")
}

pub fn success(summary: Str) -> CommandResult { CommandResult { stderr: "weave: {summary}\n" } }

// Runs the command, and expects it to report problems and end with this summary.
pub fn expect_problems(summary: Str) {
  result = run_command("saved out")
  expect result.exit_code == 1 and result.stderr.lines().last() == "weave: {summary}"
}

pub fn titled_sites() -> List<model.TitledSite> {
  model.read_outline(read_file("out/directory.opml") else panic("no outline"))
}

pub fn sites_written() -> List<model.Site> { titled_sites().map(each => each.site) }

// Shows each site, in the outline's order, as in "Tech/ Blog: https://a.example/ by Ann | Bob". A
// title that's only the site's address is left out.
pub fn sites_shown() -> List<Text> {
  titled_sites().map(each => {
    site = each.site
    title = if each.title == site.address { "" } else { " {each.title}:" }
    copy "{site.folder}{title} {site.address} by {site.credits}".trim_start()
  })
}
