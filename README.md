# Blogroll Outline Weaver

`weave` combines saved OPML blogrolls, and the lists that they include, into one directory. Each
site appears once, in the folder where most curators filed it, with the names of those who
recommended it. It never uses the network.

    stet release -o out/weave
    out/weave example/saved tmp/woven --aliases example/aliases.txt

That writes `directory.opml`, and `seeds.txt` with an address on each line, in tmp/woven. They
should match [example/expected](example/expected), where a site looks like this:

    <outline text="Moon Maps" type="link" url="https://sky.example/Moon/" recommendedBy="Ann | Cy"/>

## What it reads
The first argument is the folder of saved copies. Its `index.txt` says where each came from. A list
with a curator is always read, and one without is read if another includes it.

    https://ann.example/blogroll.opml     | ann.opml   | Ann
    https://club.example/astronomy.opml   | club.opml

The alias list is optional. Each line has the name to use, and then the names that mean the same.
Names after `-` aren't folders at all, so their contents move up a level.

    Technology | Tech | Computers
    - | Subscriptions | Blogroll

In both files, a line that starts with `#` is a comment. The lists themselves may have bare `&` and
`<`, stray or missing quotes, HTML entities and double escaping. [NOTES.md](NOTES.md) has the finer
rules, such as how ties are settled.

An address of more than 8,000 bytes, once it's normalized, is too long. Like any bad address, it's
skipped and reported in a list, and stops the run in the index.

## Feeds
A feed that's given alone, or as its own page, joins the page that most curators give beside it. An
entry counts for the curators who are credited for it, and each counts once for a page. If pages tie
for most, the feed stays a site of its own, and that isn't reported.

This has a limit: an entry that gives another page keeps it. So a wrong page is still in the
directory, with that feed, credited to those who gave it. And if nobody gives a different page, one
list is enough to draw the feed to its own.

## Exit codes
| Code | Meaning |
|-|-|
| 0 | Both files were written. |
| 1 | Both were written, and problems were reported: a circular include, a missing or damaged list or tag, or a bad address. |
| 2 | Nothing was written: the arguments, index or alias list are wrong, an output would or might replace an input, or reading failed. |
| 3 | Writing failed. Each file is whole, but one may be from an earlier run. |

## What's proved, and what's tested
The proofs start from the lists as they were read: their parsed addresses, folders and includes.
They cover the runs that get to the end, and don't rule out a crash.

| Proved | Where the proof stops, and tests take over |
|-|-|
| No two entries of the directory are the same site. Two parsed addresses are only the same site if their hosts, ports, paths and queries are equal, apart from a leading `www.` and a trailing slash. If they differ only by http and https, they are the same. | That a parsed address has the host, the path case and the query that its list gave, and that the other usual spellings of one site count as the same. |
| A curator is credited for a site if and only if it's in a list of their own, or in one with no curator that their includes lead to, circle or not. A feed that's alone, or given as its own page, counts for a page if and only if more curators give that page beside it than any other. | Reading the index, and each list that's included. Telling an include from a site, and finding it in the index. Which of an entry's addresses is its feed, and where a relative one starts. That repeating entries or reordering curators changes no credit. |
| A curator has one vote on a site, for the first folder that those lists put it in. An included list goes under an include that really leads to it. No two folders have the same path, so votes for one can't be split. | The order in which a curator's lists count, and which names are the same by case or by alias. |
| No folder has more votes for a site than the one that's chosen, and one is chosen if anyone voted. | Settling ties. |
| The outline has exactly one line for each site, inside its chosen folder. Each folder appears at most once, inside its parent, and is closed. | What each line says, including its feed and the names of those credited. The order of the lines, and leaving out empty folders. |
| The seed list has each site's address on exactly one line, and no other lines. | Their order, and which of a site's spellings is used. |
| No site's or feed's address is longer than 8,000 bytes, so no seed is. | That the outline gives those addresses unchanged, apart from XML escaping. That every address within the limit is kept, and the others are reported. |
| The only files saved are the two outputs, with that outline and those seeds, and a run that succeeds has saved both. First, the index and the alias list are found to be neither of them. So is each saved copy, unless neither output exists yet. | That a run isn't refused needlessly, and the exit codes. Files that another program changes during the run aren't covered at all. |

Also only tested: reporting circles and missing or damaged lists, and carrying on past them. A
damaged tag's own link is kept right or reported, for generated titles and for single slips of
punctuation. A slip that leaves a sound tag for another address can't be noticed.

The whole command is compared with a plain model (src/model.tests) on generated lists, and run with
a failing disk. It's also run on 100,000 sites from 1,000 curators, which takes about a second and
170 MB.

Checked at run time: it reads only the saved folder and the alias list, and writes only in the
output folder. Each address is checked, as it's parsed, to hold no line break and no delimiter out
of place, which the proof about seeds relies on.
