# Blogroll Outline Weaver

A blogroll is a list of favorite sites, which its curator publishes as an OPML outline. `weave`
combines your saved copies of blogrolls, and the lists that they include, into one directory and one
list of addresses with which to seed a small search engine. Each site appears once, in the folder
where most curators filed it, with the names of those who recommended it. The program never uses
the network.

## Try it
Run these from the top of the project, to build the program and weave three curators' lists:

    stet build -o tmp/weave
    tmp/weave example/saved tmp/woven --aliases example/aliases.txt

The second command prints this:

    weave: wrote 4 sites from 3 curators, with 0 problems

It writes two files in tmp/woven, which match those in [example/expected](example/expected).
`seeds.txt` has an address on each line. `directory.opml` has the folders, where a site looks like
this:

    <outline text="Moon Maps" type="link" url="https://sky.example/Moon/" recommendedBy="Ann | Cy"/>

## Weaving your own lists

    weave SAVED OUT [--aliases FILE] [--corrections FILE] [--feeds]

Put your copies in the folder SAVED, with an `index.txt` that gives each one's address, file and
curator. A list with a curator is always read, and one without is read if another includes it. A line
that starts with `#` is a comment.

    https://ann.example/blogroll.opml     | ann.opml   | Ann
    https://club.example/astronomy.opml   | club.opml

The lists may have bare `&` and `<`, stray or missing quotes, no-break spaces or commas between
attributes, HTML entities and double escaping. A list or a link that can't be read is reported, and
the rest are still written. An address is bad if it isn't a web address, or has more than 8,000 bytes
once it's normalized. It's skipped and reported in a list, and stops the run in the index.

A feed that's given alone, or as its own page, joins the page that most curators give beside it. An
entry counts for the curators who are credited for it, and each counts once for a page. If pages tie
for most, the feed stays a site of its own, and that isn't reported.

[NOTES.md](NOTES.md) has the finer rules, such as those for tied votes, quotes and encodings. Read
the first few [limits](#limits) before you rely on the output.

### Merging folders
`--aliases FILE` says which folder names mean the same. Each line has the name to use, and then the
others. Names after `-` aren't folders at all, so their contents move up a level. Comments are as in
the index.

    Technology | Tech | Computers
    - | Subscriptions | Blogroll

### Moving and blocking sites
`--corrections FILE` mends moved sites and leaves out unwanted ones. Comments, blank lines and
spacing are as in the alias list, and the order of the lines doesn't matter.

    move  | https://a.example/index.html | https://a.example/
    move  | https://old.example/blog/*   | https://new.example/*
    block | https://host.example/~mal/*
    block | *.spam.example

An address has to be whole, and matches every spelling of that site. If its path ends in `/*`, it
matches that path and everything below it, with any query. So `/blog/*` matches `/blog` and
`/blog/a?p=1`, but not `/blogs` or `/Blog/a`. In a block, `*.spam.example` matches everything on
spam.example and its subdomains, at any port. A line that matches nothing isn't reported. Includes
and the index are never moved or blocked.

**`move | OLD | NEW`** applies to each site's page and feed, and all goes on as if the curator had
written the new address. With `/*`, the rest of the path replaces NEW's `*`, and the query is kept.
An exact OLD wins, and otherwise the one with the longest path.

**`block | ADDRESS`** applies last, to the merged sites. A blocked site leaves both outputs, with
any lone feed that joined it and any folder that's left empty. A site whose feed alone is blocked
stays, as a link with no feed. The last message counts the sites left out, which aren't problems.

These stop the run, with their file and line:
- an unknown first word, a wrong number of fields, or a bad address or host
- any other `*`, a query after `/*`, or `/*` on only one side of a move
- two moves with the same OLD, however it's spelled (`/a` and `/a/*` differ)
- a NEW, less its `*`, that any OLD matches, even its own. So a move can't just turn http into https.

### Seeding feeds
With `--feeds`, seeds.txt also gets the feed that the outline shows for each site, after merging and
corrections. Pages and feeds are sorted together, and the outline is the same as without the flag.

A feed that several sites share gets one line. Of their spellings, https wins, and then the first in
alphabetical order. A feed that's also a site in the outline, such as a lone feed that joined no page,
already has that site's line. It gets no other, and that line keeps its spelling, even if it's http.

The last message counts the lines that the flag added:

    weave: wrote 3 sites and 1 feed from 2 curators, with 0 problems

### Exit codes
| Code | Meaning |
|-|-|
| 0 | Both files were written. |
| 1 | Both were written, and problems were reported: a circular include, a missing or damaged list or tag, or a bad address. |
| 2 | Nothing was written: the arguments, index, alias list or corrections are wrong, an output would or might replace an input, or reading failed. |
| 3 | Writing failed. Each file is whole, but one may be from an earlier run. |

## Limits
The first four can cost you most. A case isn't reported unless this list says so.

1. **A move can undo a block.** Blocks apply after moves, so once `https://old.example/*` has moved,
   a block of `https://old.example/~mal/*` matches nothing. Block the new address.
2. **A second `--corrections` replaces the first.** Keep all of your corrections in one file.
3. **A missing bar in the index drops a curator.** `https://bob.example/ | bob.opml Bob` names a list
   with no curator, so nothing reads it.
4. **A run that reads no list empties both outputs.** It reports the lists, but exits with 1, just as
   it does for one bad link.
5. **A correction or an alias can miss.** An address moves only once, so give the old address a line
   of its own to send it further. A block matches nothing if it's copied from the outline with its
   `&amp;`, or has two addresses, and `/@mal/*` lets `/%40mal` through. A note at the end of a line
   is taken for data, even after a `#` in the alias list.
6. **One curator can misdirect a feed.** If nobody gives another page for a feed, one list can draw
   it to a spam page, and blocking that page then removes the feed too. A wrong page that's outvoted
   stays, with that feed. The first curator to give a site a feed chooses it, and if that feed is
   blocked, no other takes its place.
7. **An odd address can make a wrong site.**
   - A file with a rare ending, such as `rss.ashx`, is taken for a host, and so is the second scheme
     of `http://feed://bob.example/`. Some stray punctuation, such as `、` or `—`, stays in a host.
   - A relative feed lands on its list's host, even beside a page on another.
   - `/#!/ann` and `/#!/bob` are one site, as are blogs with `htmlUrl="/"` whose feeds share a host.
   - `/A_(b)` and `/A_%28b%29` are two sites, as are `?q=é` and `?q=%c3%a9`. A zero-width space stays
     in a path.
8. **An odd entry can lose its link or its folder.** A bad `htmlUrl` is reported, but a good `url`
   beside it isn't used. An entry with no `type` is taken for a folder if its address is in `href` or
   `text`. A folder with an `htmlUrl` is taken for a site, so its sites lose that vote.
9. **A damaged tag can lose or change a link that's plain to see.**
   - A curly closing quote can become part of an address.
   - If a description quotes an address, and also lacks its last quote or has an odd one, that
     address may become the site.
   - A link is skipped and reported if it lies between a missing quote and a spare one, if only a bare
     word such as `selected` follows it, or if a value before it holds `<outline>`. That last also
     misplaces later folders, and a bare word after a name becomes part of the name.
10. **Folders that look alike can split a vote.** Turkish names such as `Yazılım` and `YAZILIM` don't
    match across case. Nor do names that differ by a zero-width space, a curly apostrophe or an
    emoji's variation selector.
11. **Some files are misread.** ISO-2022-JP is garbled. A Windows-1252 list that's also valid UTF-8 is
    read as that, as when its only characters beyond ASCII are the last two of `Spaß“`. A file that's
    cut short may pass for whole if a whole document comes before the cut. A list with CR line ends
    has its problems reported on line 1.
12. **Two kinds of run are refused needlessly,** with a message. A missing copy whose name is too long
    for the disk stops the run once an output exists. An OUT that ends in `/.` can't be written.

## What's proved, and what's tested
The proofs cover the middle of a run, from the lists as they were read to the contents of the
outputs. They don't rule out a crash. Both ends are only tested:

- **Reading.** That's the flags, the index, the aliases, the corrections and the lists, down to each
  address, and finding the list that an include means. A link that's misread or missed here is wrong
  or missing in spite of every proof below. The [limits](#limits) give the known cases.
- **The outline's text.** Which sites and folders it has, and how they nest, is proved. Writing them
  as well-formed XML, with the right names, addresses and credits, is only tested.

| Rule | Proved | Only tested |
|-|-|-|
| Each site once | Each site that isn't blocked is in the outline once, and on one line of the seeds. Without `--feeds`, the seeds have no other lines. | The order of both files, and which title and spelling a site keeps. |
| Same site | Addresses with different hosts, ports, paths or queries are different sites, apart from a leading `www.` and a trailing slash. http and https are the same site. | That other spellings, such as a host in capitals, are the same site. |
| Credits | A curator is credited for exactly the sites in their own lists, and in the lists with no curator that their includes lead to, circle or not. | That repeating entries or reordering curators changes no credit. |
| Lone feeds | A feed that's given alone, or as its own page, joins a page exactly when more curators give that page for it than any other. | |
| Votes | A curator has one vote on a site, for the first folder that they file it in. If there's no circle among the lists that they're credited for, each that's included by one of those goes under such an include, and the rest at the top level. | Which of a curator's lists counts first, and where a circle starts. That naming a curator again for a list that only they include changes nothing. |
| Folders | If anyone voted, a site is in a folder with the most votes. No folder appears twice, and each is inside its parent. | Settling ties, matching names by case or alias, and leaving out empty folders. |
| `--feeds` | The feed that a site kept is in the seeds once, in some spelling. Every site's line stays, and only those feeds are added. Of an added feed's spellings, https wins, and then the first in alphabetical order. | That a site keeps the first feed given for it, or any at all. That the flag leaves the outline unchanged. |
| Length | No site's or feed's address is longer than 8,000 bytes. | That every address within the limit is kept, even after a move. |
| Blocks | No site or feed that's written matches a block, and a block leaves out only what it matches. The other sites keep their address, title, votes and credits. | |
| Moves | An exact OLD wins, and otherwise the one with the longest path. The address becomes NEW, with the rest of its path and its query after `/*`. One that no OLD matches is unchanged. Moves aren't accepted if an OLD matches a NEW. | That every page and feed is moved once, and no include is. The other mistakes that stop a run, and that good corrections don't. |
| Order of corrections | In any order, accepted corrections block the same addresses, and choose the same move for each. | That they're accepted in every order, and give the same files byte for byte. |
| Your files | Only the two outputs are saved, and a run that succeeds has saved both. Nothing is saved if that would replace the index, the alias list, the corrections or a saved copy. | That a run isn't refused needlessly. |

Files that another program changes during a run aren't covered at all.

The exit codes, the messages and their counts are only tested. So is carrying on past a circle, or a
missing or damaged list. Tests check that a tag's link is kept right or reported when its title is
odd, or one mark of its punctuation is missing, doubled or turned into a straight quote. They also
compare a tag with its sound copy when it has paired quotes in a value, commas or no-break spaces
between attributes, or an address with no closing quote. Other damage can lose or change a link with
no report. Windows-1252 and escaped emoji are only tested too, against the same text in UTF-8.

The whole command is compared with a plain model on generated lists, and run with a failing disk.
It's also run on 100,000 sites from 1,000 curators, which takes about a second and 170 MB.
Corrections are compared with a model of their own, and a script checks that 50,000 of them don't
double the time of a run on 500,000 entries. Both comparisons are repeated with `--feeds`, which is
also run on 500,000 entries.

Two rules are checked as the program runs. It reads only the saved folder, the alias list and the
corrections, and writes only in the output folder. And each address, as it's parsed or moved, must
hold no line break and no delimiter out of place, which the proof about seeds relies on.

## Finding your way in the code
Start with `run` in [src/main.stet](src/main.stet), which takes these steps in order.

| Step | Modules in src/ |
|-|-|
| Read the files that you write. | `index`, `aliases` and `corrections` each read theirs through `rows`. |
| Read the saved lists. | `library` follows includes, and `blogroll` reads one list. For that, `tags` finds the tags, `tags/guesses` ends damaged values, and `entries` says what each outline is. |
| Merge the sites. | `weave` files them in a `directory`, with `reach` for credits, `feeds` for lone feeds and `ballot` for votes. |
| Write the results. | `layout` orders the outline, `output` words both files, and `summary` words the last message. |

A module's tests are beside it. src/reading/ tests damaged and oddly encoded lists, and src/command/
tests the whole command by subject and holds both models. The scripts in test/ run the built program.
To check a change, run `stet prove --thorough` and then `stet test --thorough --scripts`.
