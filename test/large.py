#!/usr/bin/env python3
"""Runs the built program on large and hostile lists, and reads its outline with a strict XML parser."""
import os
import subprocess
import time
import xml.etree.ElementTree as ElementTree
from pathlib import Path


def weave(name, lists, exit_code, corrections=None):
    """Takes a (curator, outlines) pair for each list. Returns the sites' tags and the messages."""
    saved = Path(name)
    saved.mkdir()
    rows = []
    for number, (curator, outlines) in enumerate(lists):
        rows.append(f"https://lists.example/{number} | {number}.opml | {curator}\n")
        (saved / f"{number}.opml").write_bytes(f"<opml>{outlines}</opml>".encode("latin-1"))
    (saved / "index.txt").write_text("".join(rows))

    command = [os.environ["PROGRAM"], name, f"{name}/out"]
    if corrections:
        (saved / "fixes.txt").write_text("\n".join(corrections))
        command += ["--corrections", f"{name}/fixes.txt"]
    start = time.monotonic()
    run = subprocess.run(command, capture_output=True, text=True, timeout=60)
    print(f"{name}: {time.monotonic() - start:.1f} s")
    assert run.returncode == exit_code, (name, run.returncode, run.stderr[-500:])

    outline = ElementTree.parse(saved / "out/directory.opml")
    sites = [tag for tag in outline.iter("outline") if tag.get("type")]
    seeds = (saved / "out/seeds.txt").read_text().splitlines()
    assert sorted(tag.get("url") or tag.get("htmlUrl") for tag in sites) == seeds, name
    assert len(set(seeds)) == len(seeds), name
    return sites, run.stderr


def site(number):
    return f'<outline text="Site & {number}" url="https://site{number}.example/?a&b"/>\n'


def include(number):
    return f'<outline type="include" url="{number}"/>\n'


def folder(name, inside):
    return f'<outline text="{name}">{inside}</outline>\n'


def many_curators():
    lists = [
        (f"Curator {c}", "".join(folder(n % 50, site((c * 100 + n) % 100_000)) for n in range(200)))
        for c in range(1_000)
    ]
    sites, _ = weave("curators", lists, 0)
    assert len(sites) == 100_000
    assert all(tag.get("recommendedBy").count("Curator") == 2 for tag in sites)


def processor_seconds(*arguments):
    before = os.times()
    subprocess.run([os.environ["PROGRAM"], *arguments], capture_output=True, timeout=60, check=True)
    after = os.times()
    return after.children_user - before.children_user + after.children_system - before.children_system


def many_corrections():
    def entry(number):
        return f'<outline text="Site {number}" url="https://site{number}.example/blog/a"/>\n'

    lists = [
        (f"Curator {c}", "".join(entry((c * 500 + n) % 100_000) for n in range(500)))
        for c in range(1_000)
    ]
    kinds = [
        "block | *.site{n}.example",
        "block | https://site{n}.example/blog/*",
        "block | https://site{n}.example/blog/a",
        "move | https://site{n}.example/* | https://new{n}.example/*",
        "move | https://site{n}.example/blog/a | https://new{n}.example/",
    ]
    corrections = [kinds[n % 5].format(n=n) for n in range(50_000)]
    sites, messages = weave("fixed", lists, 0, corrections)
    assert len(sites) == 70_000 and messages.endswith("and blocked 30,000 sites\n")
    assert sum(tag.get("url").startswith("https://new") for tag in sites) == 20_000

    # The best of three turns is taken, since a busy machine slows some runs.
    plain, corrected = [], []
    for _ in range(3):
        plain.append(processor_seconds("fixed", "out"))
        corrected.append(processor_seconds("fixed", "out", "--corrections", "fixed/fixes.txt"))
    assert min(corrected) < 2 * min(plain), (plain, corrected)


def many_feeds():
    def feed(number):
        # Four sites share each feed, and one feed in ten is a site too.
        start = ["http://", "https://www.", "https://", "http://www."][number % 4]
        return f"{start}feeds.example/{number // 4}"

    def entry(number):
        also = f'<outline url="http://feeds.example/{number // 4}/"/>' if number % 40 == 0 else ""
        return f'<outline htmlUrl="https://site{number}.example/" xmlUrl="{feed(number)}"/>{also}\n'

    lists = [
        (f"Curator {c}", "".join(entry((c * 500 + n) % 100_000) for n in range(500)))
        for c in range(1_000)
    ]
    weave("feeds", lists, 0)
    command = [os.environ["PROGRAM"], "--feeds", "feeds", "seeded"]
    run = subprocess.run(command, capture_output=True, text=True, timeout=60, check=True)
    assert "wrote 102,500 sites and 22,500 feeds from" in run.stderr, run.stderr

    plain, seeded = Path("feeds/out"), Path("seeded")
    assert (seeded / "directory.opml").read_bytes() == (plain / "directory.opml").read_bytes()
    pages = (plain / "seeds.txt").read_text().splitlines()
    added = [f"https://feeds.example/{n}" for n in range(25_000) if n % 10]
    assert (seeded / "seeds.txt").read_text().splitlines() == sorted(pages + added)


def long_circle():
    # There are 2 ** 5,000 ways around this circle.
    size = 5_000
    lists = [("" if n else "Ann", site(n) + include((n + 1) % size) * 2) for n in range(size)]
    sites, messages = weave("circle", lists, 1)
    assert len(sites) == size
    assert messages.count("circular include") == 2 * size


def deep_folders():
    depth = 50_000
    outlines = "".join(f'<outline text="{n}">{site(n)}' for n in range(depth)) + "</outline>" * depth
    sites, _ = weave("deep", [("Ann", outlines)], 0)
    assert len(sites) == depth


def hostile_text():
    # A careless reader would take quadratic time over each of these.
    runs = ['"', '" ', "<", "<a", "&", "&amp;", "amp;", "=", " a=", ' a="', "<outline ", "\u00e9"]
    lists = [("Ann", f'<outline text="{run * 200_000}{site(n)}') for n, run in enumerate(runs)]
    runs = ["url ", "url=", "' type", " a='b'", ' a="b', ' a="b"c', ' a="b">', ' url="b"]"']
    lists += [("Ann", f'<outline {run * 200_000}/>{run * 200_000}') for run in runs]
    lists += [("Ann", f"<outline text={run * 200_000}/>") for run in ["a ", "/ ", "< "]]
    runs = [",", "a,", ",a=", "\u00a0", "a\u00a0", ',url="a', ' url="a>']
    lists += [("Ann", f"<outline {start}{run * 200_000}/>") for run in runs for start in ["", "text="]]
    runs = ["../", "a/", "%", "%2e/", "@", "\u00e9.", "&#55357;", "&#55357;&#56507;"]
    lists += [("Ann", f'<outline url="{run * 200_000}"/>') for run in runs]
    sites, _ = weave("hostile", lists, 1)
    assert sum(tag.get("url").startswith("https://site") for tag in sites) == 12


def long_duplicates():
    # What a site keeps from its first listing mustn't be copied each time that it's listed again.
    again = '<outline url="a.example"/>' * 300_000
    huge = "/" + "x" * 10_000_000
    longest = "https://a.example/".ljust(8_000, "x")
    for name, long, is_kept in [("text", huge, True), ("xmlUrl", longest, True), ("xmlUrl", huge, False)]:
        outlines = f'<outline url="a.example" {name}="{long}"/>{again}'
        sites, _ = weave(f"{name}{len(long)}", [("Ann", outlines)], 0 if is_kept else 1)
        assert [tag.get(name) for tag in sites] == [long if is_kept else None]


def long_page():
    # Each listing of the feed stands for the page, so it costs as much as the page is long.
    again = '<outline xmlUrl="https://a.example/rss"/>' * 60_000
    for size, exit_code in [(2_000_000, 1), (8_000, 0)]:
        page = "https://a.example/".ljust(size, "x")
        first = f'<outline htmlUrl="{page}" xmlUrl="https://a.example/rss"/>'
        [tag], messages = weave(f"page{size}", [("Ann", first + again)], exit_code)
        assert tag.get("htmlUrl") == ("https://a.example/rss" if exit_code else page)
        assert len(messages) < 300


def every_byte():
    titles = [chr(code) for code in range(256)] + ["&#0;", "&#1;", "&#xFFFF;", "&#xD800;", "]]>"]
    outlines = "".join(
        f'<outline text="a{title}b" url="https://site{n}.example/"/>' for n, title in enumerate(titles)
    )
    sites, _ = weave("bytes", [("<Ann & 'Co'>", outlines)], 0)
    assert len(sites) == len(titles)
    assert all(tag.get("recommendedBy") == "<Ann & 'Co'>" for tag in sites)


many_curators()
many_corrections()
many_feeds()
long_circle()
deep_folders()
hostile_text()
long_duplicates()
long_page()
every_byte()
