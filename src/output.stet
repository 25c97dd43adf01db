// Writes the directory as an OPML outline, and as a list of seed addresses.
import unicode
import ./directory { Directory, Site }
import ./folders { FolderId }
import ./weave { Woven }

// Deeper lines aren't indented further, or the output could grow with the square of the input.
const max_indent = 32

// No curator's name has a bar in it, since that ends a field of the index.
const credit_separator = " | "

// What's directly in a folder, or at the top level. Sites are positions in the directory.
data Contents { folders: List<FolderId> = [], sites: List<Size> = [] }

type Step = folder_start(FolderId) | site(Size) | folder_end

// Returns one address on each line, in alphabetical order.
pub fn seeds(directory: Directory) -> Text {
  directory.sites.map((_, site) => "{site.link.page.text()}\n").sorted().join("")
}

pub fn outline(woven: Woven, curators: [Text]) -> Text {
  var text: Text = """
    <?xml version="1.0" encoding="UTF-8"?>
    <opml version="2.0">
      <head>
        <title>Blogroll directory</title>
      </head>
      <body>

    """

  // This keeps its own stack, since the lists decide how deep folders go.
  contents = arrange(woven)
  var pending = List<Step>(), depth = 2
  schedule(edit pending, woven, contents[none])
  while pending.pop() is some(step) {
    match step {
      :folder_start(folder) => {
        add_line(edit text, depth, "<outline{attribute("text", woven.tree.folders[folder].name)}>")
        depth += 1
        pending.push(:folder_end)
        schedule(edit pending, woven, contents[folder])
      }
      :site(at) =>
        add_line(edit text, depth, site_tag(woven.directory.sites.value_at(at), curators))
      :folder_end => {
        depth -= 1
        add_line(edit text, depth, "</outline>")
      }
    }
  }

  text + "  </body>\n</opml>\n"
}

// Puts each site in the folder that won its vote. A folder with no site below it is left out.
fn arrange(woven: Woven) -> Map<FolderId?, Contents> {
  var contents = Map<FolderId?, Contents>()
  contents[none] = Contents {}
  for at in 0..woven.directory.sites.size {
    winner = woven.directory.sites.value_at(at).ballot.winner()
    contents.get_or_insert(winner, Contents {}).sites.push(at)
  }

  // A folder comes after its parent in the tree, so this meets it first.
  for id, folder in reverse woven.tree.folders {
    if contents.has(id) {
      contents.get_or_insert(folder.parent, Contents {}).folders.push(id)
    }
  }

  contents
}

// Stacks up a folder's contents, so that its folders come off first and then its sites, by name.
fn schedule(edit pending: List<Step>, woven: Woven, contents: Contents) {
  sites = contents.sites.map(at => {
    site = woven.directory.sites.value_at(at)
    (unicode.name_key(title_of(site)), site.link.page.text(), at)
  })

  for (_, _, at) in reverse sites.sorted() { pending.push(:site(at)) }
  for id in reverse contents.folders.sorted_by(id => woven.tree.folders[id].key[..]) {
    pending.push(:folder_start(id))
  }
}

fn title_of(site: Site) -> Text {
  if site.link.title.is_empty() { site.link.page.text() } else { site.link.title }
}

fn site_tag(site: Site, curators: [Text]) -> Text {
  page = site.link.page.text()
  addresses = if site.link.feed is some(feed) {
    attribute("type", "rss") + attribute("htmlUrl", page) + attribute("xmlUrl", feed.text())
  } else {
    attribute("type", "link") + attribute("url", page)
  }

  credits = site.ballot.votes.map((curator, _) => curators[curator][..]).join(credit_separator)
  "<outline{attribute("text", title_of(site))}{addresses}{attribute("recommendedBy", credits)}/>"
}

fn attribute(name: Str, value: Str) -> Text {
  escaped =
    value.replace("&", "&amp;").replace("<", "&lt;").replace(">", "&gt;").replace(`"`, "&quot;")
  " {name}=\"{escaped}\""
}

fn add_line(edit text: Text, depth: Int, line: Str) {
  text.add("{"  ".repeat(min(depth, max_indent))}{line}\n")
}
