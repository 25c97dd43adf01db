# Blogroll Outline Weaver

`weave` combines saved OPML blogrolls, and the lists that they include, into one directory. Each
site appears once, in the folder where most curators filed it, with the names of those who
recommended it. It never uses the network.

    stet release -o out/weave
    out/weave example/saved tmp/woven --aliases example/aliases.txt

That writes `directory.opml`, and `seeds.txt` with an address on each line, in tmp/woven. They
should match [example/expected](example/expected), where a site looks like this:

    <outline text="Moon Maps" type="link" url="https://sky.example/Moon/" recommendedBy="Ann | Cy"/>

## What it reads
The first argument is the folder of saved copies. Its `index.txt` says where each came from. A list
with a curator is always read, and one without is read if another includes it.

    https://ann.example/blogroll.opml     | ann.opml   | Ann
    https://club.example/astronomy.opml   | club.opml

The alias list is optional. Each line has the name to use, and then the names that mean the same.
Names after `-` aren't folders at all, so their contents move up a level.

    Technology | Tech | Computers
    - | Subscriptions | Blogroll

In both files, a line that starts with `#` is a comment. The lists themselves may have bare `&` and
`<`, stray or missing quotes, HTML entities and double escaping. [NOTES.md](NOTES.md) has the finer
rules, such as how ties are settled.

## Exit codes
| Code | Meaning |
|-|-|
| 0 | Both files were written. |
| 1 | Both were written, and problems were reported: a circular include, a missing or damaged list, or a bad address. |
| 2 | Nothing was written: the arguments, index or alias list are wrong, an output would replace an input, or reading failed. |
| 3 | Writing failed. Each file is whole, but one may be from an earlier run. |

## What's proved, and what's tested
Proved, of the parts that keep the directory in memory:
- No two of its entries are the same site. Two parsed addresses are only the same site if their
  queries are equal, and their paths are too, apart from a trailing slash. That the usual spellings
  of one site do count as the same is only tested.
- Adding a listing credits that curator for that site, and adds or removes no other credit.
- A curator has one vote on a site, and listing it again doesn't change a vote that they've cast.
- No folder has more votes for a site than the one that's chosen, and one is chosen if anyone voted.
- Following a curator's includes misses none that leads to a list with no curator, circle or not,
  and takes in no other curator's list.

Only tested: reading OPML, the index and the aliases; normalizing addresses; finding includes in
the index and reporting circles; merging folders; settling ties; passing each listing to the
directory; writing the two files; and leaving the inputs alone. The whole command is compared with
a plain model on generated lists, and run with a failing disk. It's also run on 100,000 sites from
1,000 curators, which takes about a second and 170 MB.

Checked at run time: it reads only the saved folder and the alias list, and writes only in the
output folder.
