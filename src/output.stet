// Writes the directory as an OPML outline, and as a list of seed addresses.
part proofs/output

import ./address { Address }
import ./directory { Directory, Site }
import ./layout { Step, open_after, steps_of, title_of }
import ./weave { Woven }

// Deeper lines aren't indented further, or the output could grow with the square of the input.
const max_indent = 32

// No curator's name has a bar in it, since that ends a field of the index.
const credit_separator = " | "

const head = """
  <?xml version="1.0" encoding="UTF-8"?>
  <opml version="2.0">
    <head>
      <title>Blogroll directory</title>
    </head>
    <body>

  """

const tail = "  </body>\n</opml>\n"

// `feed_count` is how many of the lines are for a feed that isn't a site too.
pub data Seeds { text: Text, feed_count: Size }

// Puts one address on each line, in alphabetical order.
pub fn seeds(directory: Directory, with_feeds: Bool) -> Seeds {
  // Each site's address is on exactly one line, with feeds or without.
  claim every _, site in directory.sites {
    result.text.parts('\n').count_of(site.link.page.spelled()) == 1
  }

  // With feeds, so is each extra one. There's no other line.
  claim every _, feed in directory.extra_feeds() {
    if with_feeds { result.text.parts('\n').count_of(feed.spelled()) == 1 }
  }

  claim result.text.parts('\n').size
      == directory.sites.size + (if with_feeds { directory.extra_feeds().size } else { 0 }) + 1
    and result.text.parts('\n').last() == ""

  claim result.feed_count == if with_feeds { directory.extra_feeds().size } else { 0 }

  // No feed is missing, and nothing is seeded in two spellings.
  claim every _, site in directory.sites {
    if with_feeds and site.link.feed is some(feed) {
      any seed: Address {
        has_line(result.text, seed) and seed.identity() == feed.identity()
      }
    }
  }

  claim every a: Address {
    every b: Address {
      if has_line(result.text, a) and has_line(result.text, b) and a.identity() == b.identity() {
        a == b
      }
    }
  }

  feeds = if with_feeds { directory.extra_feeds().values() } else { List<Address>() }
  addresses =
    directory.sites.map((_, site) => site.link.page.text()) + feeds.map(feed => feed.text())
  spec seeded = directory.sites.values().map(site => site.link.page) + feeds
  spec unsorted = addresses
  prove every at, text in unsorted { text.bytes == seeded[at].spelled() }
  prove every a in 0..seeded.size {
    every b in 0..seeded.size { a == b or seeded[a].identity() != seeded[b].identity() }
  }

  proof addresses_differ(seeded, addresses)
  lines = addresses.sorted()
  var text: Text = ""
  for at, line in lines {
    // The text so far splits back into the lines so far.
    invariant text.parts('\n') == lines[..at].map(each => each.bytes) + [""]

    spec before = text
    text.add(line)
    text.push('\n')
    proof one_more_line(before, line, text, lines[..at].map(each => each.bytes))
  }

  prove every seed in seeded { text.parts('\n').count_of(seed.spelled()) == 1 } by {
    is_on_one_line(unsorted, lines, seed.spelled())
  }

  prove every seed: Address { has_line(text, seed) == seeded.has(seed) } by {
    is_only_line(seeded, unsorted, lines, seed)
  }

  Seeds { text, feed_count: feeds.size }
}

spec fn has_line(seeds: [u8], seed: Address) -> Bool { seeds.parts('\n').has(seed.spelled()) }

pub fn outline(woven: Woven, curators: [Text]) -> Text {
  proved require woven.is_whole()

  // Its body is a line for each step of the layout, and nothing else.
  claim result.bytes == head.bytes + lines_for(steps_of(woven), woven, curators) + tail.bytes

  steps = steps_of(woven)
  var text: Text = head, depth = 0
  for at, step in steps {
    invariant depth == open_after(steps[..at]).size
    invariant text.bytes == head.bytes + lines_for(steps[..at], woven, curators)

    if step is :folder_end { depth -= 1 }
    text.add(line_for(step, min(2 + depth, max_indent), woven, curators))
    if step is :folder_start(_) { depth += 1 }
  }

  text + tail
}

spec fn lines_for(steps: [Step], woven: Woven, curators: [Text]) -> [u8] {
  last = steps.last() else return []
  before = steps[..steps.size - 1]
  depth = min(open_after(before).size, open_after(steps).size)
  lines_for(before, woven, curators)
    + line_for(last, min(2 + depth, max_indent), woven, curators).bytes
}

fn line_for(step: Step, indent: Int, woven: Woven, curators: [Text]) -> Text {
  tag = match step {
    :folder_start(folder) => "<outline{attribute("text", woven.tree.folders[folder].name)}>"
    :site(at) => site_tag(woven.directory.sites.value_at(at), curators)
    :folder_end => "</outline>"
  }

  "{"  ".repeat(indent)}{tag}\n"
}

fn site_tag(site: Site, curators: [Text]) -> Text {
  page = site.link.page.text()
  addresses = if site.link.feed is some(feed) {
    attribute("type", "rss") + attribute("htmlUrl", page) + attribute("xmlUrl", feed.text())
  } else {
    attribute("type", "link") + attribute("url", page)
  }

  credits = site.ballot.votes.map((curator, _) => curators[curator][..]).join(credit_separator)
  "<outline{attribute("text", title_of(site))}{addresses}{attribute("recommendedBy", credits)}/>"
}

fn attribute(name: Str, value: Str) -> Text {
  escaped =
    value.replace("&", "&amp;").replace("<", "&lt;").replace(">", "&gt;").replace(`"`, "&quot;")
  " {name}=\"{escaped}\""
}
