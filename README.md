# Blogroll Outline Weaver

`weave` combines saved OPML blogrolls, and the lists that they include, into one directory. Each
site appears once, in the folder where most curators filed it, with the names of those who
recommended it. It never uses the network.

    stet release -o out/weave
    out/weave example/saved tmp/woven --aliases example/aliases.txt

That writes `directory.opml`, and `seeds.txt` with an address on each line, in tmp/woven. They
should match [example/expected](example/expected), where a site looks like this:

    <outline text="Moon Maps" type="link" url="https://sky.example/Moon/" recommendedBy="Ann | Cy"/>

## What it reads
The first argument is the folder of saved copies. Its `index.txt` says where each came from. A list
with a curator is always read, and one without is read if another includes it.

    https://ann.example/blogroll.opml     | ann.opml   | Ann
    https://club.example/astronomy.opml   | club.opml

The alias list is optional. Each line has the name to use, and then the names that mean the same.
Names after `-` aren't folders at all, so their contents move up a level.

    Technology | Tech | Computers
    - | Subscriptions | Blogroll

In both files, a line that starts with `#` is a comment. The lists themselves may have bare `&` and
`<`, stray or missing quotes, no-break spaces or commas between attributes, HTML entities and double
escaping. [NOTES.md](NOTES.md) has the finer rules, such as how ties are settled.

Quotes inside a title or a description are paired off like brackets, and the value runs to the first
one that's left over and that the rest of the tag can follow. An address that's quoted there is
skipped and reported, as in `description="[player url="https://sound.example/1"]"`. If no quote is
left over, the value is taken to lack its last one, so `text="Blog url="https://a.example/"` keeps
its link.

This has a limit: quotes that don't pair up can mislead it. If a description quotes an address, and
also lacks its own last quote or has an odd one, that address may become the site with no report.
And if a tag lacks a quote and has a spare one further on, a link between the two is skipped and
reported.

A list that declares Windows-1252 or ISO-8859-1 is read wholly as Windows-1252. This has a limit: if
the whole file is valid UTF-8, it's read as that. So if its only characters beyond ASCII are the last
two of `Spaß“`, they're misread as one. In any other list, only the bytes that aren't UTF-8 are read
as Windows-1252, unless a byte-order mark says that it's UTF-16.

An address of more than 8,000 bytes, once it's normalized, is too long. Like any bad address, it's
skipped and reported in a list, and stops the run in the index.

## Feeds
A feed that's given alone, or as its own page, joins the page that most curators give beside it. An
entry counts for the curators who are credited for it, and each counts once for a page. If pages tie
for most, the feed stays a site of its own, and that isn't reported.

This has a limit: an entry that gives another page keeps it. So a wrong page is still in the
directory, with that feed, credited to those who gave it. And if nobody gives a different page, one
list is enough to draw the feed to its own.

## Seeding feeds
With `--feeds`, seeds.txt also gets the feed that the outline shows for each site, after merging and
corrections. Pages and feeds are sorted together, and the outline is the same as without the flag.

A feed that several sites share gets one line. Of their spellings, https wins, and then the first in
alphabetical order. A feed that's also a site in the outline, such as a lone feed that joined no page,
already has that site's line. It gets no other, and that line keeps its spelling, even if it's http.

The last message counts the lines that the flag added:

    weave: wrote 3 sites and 1 feed from 2 curators, with 0 problems

## Corrections
`--corrections FILE` mends moved sites and leaves out unwanted ones. Comments, blank lines and
spacing are as in the alias list, and the order of the lines doesn't matter.

    move  | https://a.example/index.html | https://a.example/
    move  | https://old.example/blog/*   | https://new.example/*
    block | https://host.example/~mal/*
    block | *.spam.example

An address has to be whole, and matches every spelling of that site. If its path ends in `/*`, it
matches that path and everything below it, with any query. So `/blog/*` matches `/blog` and
`/blog/a?p=1`, but not `/blogs` or `/Blog/a`. In a block, `*.spam.example` matches everything on
spam.example and its subdomains, at any port. A line that matches nothing isn't reported. Includes
and the index are never moved or blocked.

**`move | OLD | NEW`** applies to each site's page and feed, and all goes on as if the curator had
written the new address. With `/*`, the rest of the path replaces NEW's `*`, and the query is kept.
An exact OLD wins, and otherwise the one with the longest path.

This has a limit: an address moves only once. Above, `https://old.example/blog/me` becomes
`https://new.example/me`, and stays there even if another line moves that address. To send it
further, give `https://old.example/blog/me` a line of its own.

**`block | ADDRESS`** applies last, to the merged sites. A blocked site leaves both outputs, with
any lone feed that joined it and any folder that's left empty. A site whose feed alone is blocked
stays, as a link with no feed. The last message counts the sites left out, which aren't problems.

These stop the run, with their file and line:
- an unknown first word, a wrong number of fields, or a bad address or host
- any other `*`, a query after `/*`, or `/*` on only one side of a move
- two moves with the same OLD, however it's spelled (`/a` and `/a/*` differ)
- a NEW, less its `*`, that any OLD matches, even its own. So a move can't just turn http into https.

## Exit codes
| Code | Meaning |
|-|-|
| 0 | Both files were written. |
| 1 | Both were written, and problems were reported: a circular include, a missing or damaged list or tag, or a bad address. |
| 2 | Nothing was written: the arguments, index, alias list or corrections are wrong, an output would or might replace an input, or reading failed. |
| 3 | Writing failed. Each file is whole, but one may be from an earlier run. |

## What's proved, and what's tested
The proofs cover the middle of a run, from the lists as they were read to the contents of the
outputs. They don't rule out a crash. Both ends are only tested:

- **Reading.** That's the flags, the index, the aliases, the corrections and the lists, down to each
  address, and finding the list that an include means. A link that's misread or missed here is wrong
  or missing in spite of every proof below. [REVIEWS.md](REVIEWS.md) has known cases.
- **The outline's text.** Which sites and folders it has, and how they nest, is proved. Writing them
  as well-formed XML, with the right names, addresses and credits, is only tested.

| Rule | Proved | Only tested |
|-|-|-|
| Each site once | Each site that isn't blocked is in the outline once, and on one line of the seeds. Without `--feeds`, the seeds have no other lines. | The order of both files, and which title and spelling a site keeps. |
| Same site | Addresses with different hosts, ports, paths or queries are different sites, apart from a leading `www.` and a trailing slash. http and https are the same site. | That other spellings, such as a host in capitals, are the same site. |
| Credits | A curator is credited for exactly the sites in their own lists, and in the lists with no curator that their includes lead to, circle or not. | That repeating entries or reordering curators changes no credit. |
| Lone feeds | A feed that's given alone, or as its own page, joins a page exactly when more curators give that page for it than any other. | |
| Votes | A curator has one vote on a site, for the first folder that they file it in. If there's no circle among the lists that they're credited for, each that's included by one of those goes under such an include, and the rest at the top level. | Which of a curator's lists counts first, and where a circle starts. That naming a curator again for a list that only they include changes nothing. |
| Folders | If anyone voted, a site is in a folder with the most votes. No folder appears twice, and each is inside its parent. | Settling ties, matching names by case or alias, and leaving out empty folders. |
| `--feeds` | The feed that a site kept is in the seeds once, in some spelling. Every site's line stays, and only those feeds are added. Of an added feed's spellings, https wins, and then the first in alphabetical order. | That a site keeps the first feed given for it, or any at all. That the flag leaves the outline unchanged. |
| Length | No site's or feed's address is longer than 8,000 bytes. | That every address within the limit is kept, even after a move. |
| Blocks | No site or feed that's written matches a block, and a block leaves out only what it matches. The other sites keep their address, title, votes and credits. | |
| Moves | An exact OLD wins, and otherwise the one with the longest path. The address becomes NEW, with the rest of its path and its query after `/*`. One that no OLD matches is unchanged. Moves aren't accepted if an OLD matches a NEW. | That every page and feed is moved once, and no include is. The other mistakes that stop a run, and that good corrections don't. |
| Order of corrections | In any order, accepted corrections block the same addresses, and choose the same move for each. | That they're accepted in every order, and give the same files byte for byte. |
| Your files | Only the two outputs are saved, and a run that succeeds has saved both. Nothing is saved if that would replace the index, the alias list, the corrections or a saved copy. | That a run isn't refused needlessly. |

Files that another program changes during a run aren't covered at all.

The exit codes, the messages and their counts are only tested. So is carrying on past a circle, or a
missing or damaged list. Tests check that a tag's link is kept right or reported when its title is
odd, or one mark of its punctuation is missing, doubled or turned into a straight quote. They also
compare a tag with its sound copy when it has paired quotes in a value, commas or no-break spaces
between attributes, or an address with no closing quote. Other damage can lose or change a link with
no report. Windows-1252 and escaped emoji are only tested too, against the same text in UTF-8.

The whole command is compared with a plain model (src/command/model.tests) on generated lists, and run with
a failing disk. It's also run on 100,000 sites from 1,000 curators, which takes about a second and
170 MB. Corrections are compared with a model of their own (src/command/corrections_model.tests), and a
script checks that 50,000 of them don't double the time of a run on 500,000 entries. Both comparisons
are repeated with `--feeds`, which is also run on 500,000 entries.

Checked at run time: it reads only the saved folder, the alias list and the corrections, and writes
only in the output folder. Each address is checked, as it's parsed or moved, to hold no line break
and no delimiter out of place, which the proof about seeds relies on.
