# Blogroll Outline Weaver

`weave` combines saved OPML blogrolls, and the lists that they include, into one directory. Each
site appears once, in the folder where most curators filed it, with the names of those who
recommended it. It never uses the network.

    stet release -o out/weave
    out/weave example/saved tmp/woven --aliases example/aliases.txt

That writes `directory.opml`, and `seeds.txt` with an address on each line, in tmp/woven. They
should match [example/expected](example/expected), where a site looks like this:

    <outline text="Moon Maps" type="link" url="https://sky.example/Moon/" recommendedBy="Ann | Cy"/>

## What it reads
The first argument is the folder of saved copies. Its `index.txt` says where each came from. A list
with a curator is always read, and one without is read if another includes it.

    https://ann.example/blogroll.opml     | ann.opml   | Ann
    https://club.example/astronomy.opml   | club.opml

The alias list is optional. Each line has the name to use, and then the names that mean the same.
Names after `-` aren't folders at all, so their contents move up a level.

    Technology | Tech | Computers
    - | Subscriptions | Blogroll

In both files, a line that starts with `#` is a comment. The lists themselves may have bare `&` and
`<`, stray or missing quotes, HTML entities and double escaping. [NOTES.md](NOTES.md) has the finer
rules, such as how ties are settled.

An address of more than 8,000 bytes, once it's normalized, is too long. Like any bad address, it's
skipped and reported in a list, and stops the run in the index.

## Feeds
A feed that's given alone, or as its own page, joins the page that most curators give beside it. An
entry counts for the curators who are credited for it, and each counts once for a page. If pages tie
for most, the feed stays a site of its own, and that isn't reported.

This has a limit: an entry that gives another page keeps it. So a wrong page is still in the
directory, with that feed, credited to those who gave it. And if nobody gives a different page, one
list is enough to draw the feed to its own.

## Seeding feeds
With `--feeds`, seeds.txt also gets the feed that the outline shows for each site, after merging and
corrections. Pages and feeds are sorted together, and the outline is the same as without the flag.

A feed that several sites share gets one line. Of their spellings, https wins, and then the first in
alphabetical order. A feed that's also a site in the outline, such as a lone feed that joined no page,
already has that site's line. It gets no other, and that line keeps its spelling, even if it's http.

The last message counts the lines that the flag added:

    weave: wrote 3 sites and 1 feed from 2 curators, with 0 problems

## Corrections
`--corrections FILE` mends moved sites and leaves out unwanted ones. Comments, blank lines and
spacing are as in the alias list, and the order of the lines doesn't matter.

    move  | https://a.example/index.html | https://a.example/
    move  | https://old.example/blog/*   | https://new.example/*
    block | https://host.example/~mal/*
    block | *.spam.example

An address has to be whole, and matches every spelling of that site. If its path ends in `/*`, it
matches that path and everything below it, with any query. So `/blog/*` matches `/blog` and
`/blog/a?p=1`, but not `/blogs` or `/Blog/a`. In a block, `*.spam.example` matches everything on
spam.example and its subdomains, at any port. A line that matches nothing isn't reported. Includes
and the index are never moved or blocked.

**`move | OLD | NEW`** applies to each site's page and feed, and all goes on as if the curator had
written the new address. With `/*`, the rest of the path replaces NEW's `*`, and the query is kept.
An exact OLD wins, and otherwise the one with the longest path.

This has a limit: an address moves only once. Above, `https://old.example/blog/me` becomes
`https://new.example/me`, and stays there even if another line moves that address. To send it
further, give `https://old.example/blog/me` a line of its own.

**`block | ADDRESS`** applies last, to the merged sites. A blocked site leaves both outputs, with
any lone feed that joined it and any folder that's left empty. A site whose feed alone is blocked
stays, as a link with no feed. The last message counts the sites left out, which aren't problems.

These stop the run, with their file and line:
- an unknown first word, a wrong number of fields, or a bad address or host
- any other `*`, a query after `/*`, or `/*` on only one side of a move
- two moves with the same OLD, however it's spelled (`/a` and `/a/*` differ)
- a NEW, less its `*`, that any OLD matches, even its own. So a move can't just turn http into https.

## Exit codes
| Code | Meaning |
|-|-|
| 0 | Both files were written. |
| 1 | Both were written, and problems were reported: a circular include, a missing or damaged list or tag, or a bad address. |
| 2 | Nothing was written: the arguments, index, alias list or corrections are wrong, an output would or might replace an input, or reading failed. |
| 3 | Writing failed. Each file is whole, but one may be from an earlier run. |

## What's proved, and what's tested
The proofs start from the lists as they were read: their parsed addresses, once moved, and their
folders and includes. They cover the runs that get to the end, and don't rule out a crash.

| Proved | Where the proof stops, and tests take over |
|-|-|
| No two entries of the directory are the same site. Two parsed addresses are only the same site if their hosts, ports, paths and queries are equal, apart from a leading `www.` and a trailing slash. If they differ only by http and https, they are the same. | That a parsed address has the host, the path case and the query that its list gave, and that the other usual spellings of one site count as the same. |
| A curator is credited for a site if and only if it's in a list of their own, or in one with no curator that their includes lead to, circle or not. A feed that's alone, or given as its own page, counts for a page if and only if more curators give that page beside it than any other. | Reading the index, and each list that's included. Telling an include from a site, and finding it in the index. Which of an entry's addresses is its feed, and where a relative one starts. That repeating entries or reordering curators changes no credit. |
| A curator has one vote on a site, for the first folder that those lists put it in. An included list goes under an include that really leads to it. No two folders have the same path, so votes for one can't be split. | The order in which a curator's lists count, and which names are the same by case or by alias. |
| No folder has more votes for a site than the one that's chosen, and one is chosen if anyone voted. | Settling ties. |
| The outline has exactly one line for each site that isn't blocked, inside its chosen folder. Each folder appears at most once, inside its parent, and is closed. | What each line says, including its feed and the names of those credited. The order of the lines, and leaving out empty folders. |
| The seed list has the address of each site that isn't blocked on exactly one line. Without `--feeds` it has no other lines. With it or without, no two lines are spellings of one site or feed. | Their order, and which of a site's spellings is used. |
| With `--feeds`, each of those sites' feeds is in the seed list in some spelling. The only lines added are one for each feed that isn't a site too. Of the spellings that the sites have for it, https wins, and then the first in alphabetical order. The outline doesn't depend on the flag. | Reading the flag. That the outline's lines show those same feeds. The count in the last message. |
| No site's or feed's address is longer than 8,000 bytes, so no seed is. | That the outline gives those addresses unchanged, apart from XML escaping. That every address within the limit is kept, and the others are reported. |
| No site or feed that's written matches a block, and a site is left out only if it matches one. The others keep their address, title, votes and credits, and their feed unless it matches a block. | Reading each line as a block. The count in the last message. |
| Of the moves that match an address, an exact one is chosen, and otherwise the one with the longest path. The result is its NEW, with the rest of the path and the query if it has `/*`. An address that no move matches is unchanged. No OLD matches a NEW, less its `*`. | Reading each line as a move. That each page and feed is moved once, and no include is. That a moved address is skipped only if it's too long. The other mistakes that stop a run, and that good corrections don't. |
| In any order, corrections that are accepted block the same addresses, and choose the same move for each. | That they're accepted in every order, and that the outputs are then the same byte for byte. |
| The only files saved are the two outputs, with that outline and those seeds, and a run that succeeds has saved both. First, the index, the alias list and the corrections are found to be neither of them. So is each saved copy, unless neither output exists yet. | That a run isn't refused needlessly, and the exit codes. Files that another program changes during the run aren't covered at all. |

Also only tested: reporting circles and missing or damaged lists, and carrying on past them. A
damaged tag's own link is kept right or reported, for generated titles and for single slips of
punctuation. A slip that leaves a sound tag for another address can't be noticed.

The whole command is compared with a plain model (src/model.tests) on generated lists, and run with
a failing disk. It's also run on 100,000 sites from 1,000 curators, which takes about a second and
170 MB. Corrections are compared with a model of their own (src/corrections_model.tests), and a
script checks that 50,000 of them don't double the time of a run on 500,000 entries. Both comparisons
are repeated with `--feeds`, which is also run on 500,000 entries.

Checked at run time: it reads only the saved folder, the alias list and the corrections, and writes
only in the output folder. Each address is checked, as it's parsed or moved, to hold no line break
and no delimiter out of place, which the proof about seeds relies on.
