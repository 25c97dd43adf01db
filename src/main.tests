// Runs the real main on a simulated machine, to test its files, messages and exit codes. The tests
// in command/ run it too, and each of those files has one subject.
import server/scenarios {
  CommandResult, check_concurrent, read_file, remove_file, run_command, write_file,
}
import ./command/helpers { address_of_size, links, run_corrected, save_lists }

const saved_index = """
  https://ann.example/all.opml | ann.opml | Ann
  https://bob.example/all.opml | bob.opml | Bob
  https://ann.example/sky.opml | more/sky.opml
  """

const ann = """
  <opml><body>
    <outline text="Tech"><outline text="Bits & Bytes" htmlUrl="http://www.bits.example"/></outline>
    <outline text="Sky" type="include" url="sky.opml"/>
  </body></opml>
  """

const bob =
  `<opml><outline text="Computers"><outline url="https://bits.example/#top"/></outline></opml>`

const sky = `<opml><outline text="Moon" url="https://moon.example/?a=1&b=2"/></opml>`
const all_seeds = "https://bits.example/\nhttps://moon.example/?a=1&b=2\n"

pub fn with_empty_disk(scene: fn()) { scenarios.run(main, autostart: false, scene) }

fn with_sample_lists(scene: fn()) {
  files: List<(Str, [u8])> = [
    ("saved/index.txt", saved_index),
    ("saved/ann.opml", ann),
    ("saved/bob.opml", bob),
    ("saved/more/sky.opml", sky),
    ("aliases.txt", "Technology | Tech | Computers"),
  ]

  scenarios.run(main, autostart: false, files: files, scene)
}

fn refusal(message: Str) -> CommandResult {
  CommandResult { exit_code: 2, stderr: "weave: {message}\n" }
}

// What a run writes and reports

test "the lists are woven into an outline and seeds" with scenarios {
  with_sample_lists(() => {
    expect run_command("saved out --aliases aliases.txt")
      == CommandResult { stderr: "weave: wrote 2 sites from 2 curators, with 0 problems\n" }
    expect read_file("out/seeds.txt") == all_seeds
    expect read_file("out/directory.opml") == """
      <?xml version="1.0" encoding="UTF-8"?>
      <opml version="2.0">
        <head>
          <title>Blogroll directory</title>
        </head>
        <body>
          <outline text="Sky">
            <outline text="Moon" type="link" url="https://moon.example/?a=1&amp;b=2" recommendedBy="Ann"/>
          </outline>
          <outline text="Technology">
            <outline text="Bits &amp; Bytes" type="link" url="https://bits.example/" recommendedBy="Ann | Bob"/>
          </outline>
        </body>
      </opml>

      """
  })
}

test "a circle and a missing copy are reported, and the other links are written" with scenarios {
  with_sample_lists(() => {
    remove_file("saved/bob.opml")
    write_file("saved/more/sky.opml", sky.replace("<opml>", "<opml><outline url='all.opml'/>"))
    expect run_command("saved out") == CommandResult {
      exit_code: 1,
      stderr: """
        weave: bob.opml: can't be read: no such file or folder
        weave: ann.opml:3: circular include: more/sky.opml leads back to this list
        weave: more/sky.opml:1: circular include: ann.opml leads back to this list
        weave: wrote 2 sites from 2 curators, with 3 problems

        """,
    }

    expect read_file("out/seeds.txt") == "http://www.bits.example/\nhttps://moon.example/?a=1&b=2\n"
  })
}

test "a copy that isn't there doesn't stop a run from replacing earlier output" with scenarios {
  file = each("gone.opml", "gone/cy.opml", "ann.opml/cy.opml", "more")
  with_sample_lists(() => {
    write_file("saved/index.txt", "{saved_index}\nhttps://cy.example/ | {file} | Cy")
    write_file("out/seeds.txt", "old")
    expect run_command("saved out").exit_code == 1
    expect read_file("out/seeds.txt") == all_seeds
  })
}

test "a list can't send control characters to the terminal" with scenarios {
  with_sample_lists(() => {
    write_file("saved/bob.opml", "<opml><outline url='x:\u{1b}[2J\nweave: ok'/></opml>")
    lines = run_command("saved out").stderr.lines().map(line => copy line)
    expect lines.size == 2 and not lines[0].has_controls()
  })
}

// Inputs that can't be used

test "nothing is written if the index or the alias list can't be used" with scenarios {
  with_sample_lists(() => {
    expect run_command("nowhere out") == refusal("nowhere/index.txt: no such file or folder")
    expect run_command("saved out --aliases x") == refusal("x: no such file or folder")
    write_file("aliases.txt", "Tech |")
    expect run_command("saved out --aliases aliases.txt")
      == refusal("aliases.txt:1: a folder's name is missing")
    write_file("aliases.txt", "Food | Baking\n\nCraft | baking\n")
    expect run_command("saved out --aliases aliases.txt")
      == refusal(`aliases.txt:3: "baking" is already in the row for "Food"`)
    write_file("saved/index.txt", "ann | ann.opml | Ann")
    expect run_command("saved out") == refusal(`index.txt:1: "ann" isn't an http or https address`)
    expect run_command("saved").exit_code == 2
    expect read_file("out/directory.opml") is none and read_file("out/seeds.txt") is none
  })
}

test "nothing is written if the corrections can't be used" with scenarios {
  with_sample_lists(() => {
    expect run_command("saved out --corrections x") == refusal("x: no such file or folder")
    expect run_corrected(["block | *.a/b"]) == refusal(`fixes.txt:2: "a/b" isn't a host`)
    expect run_corrected([
      "block | *.spam.example",
      "move | https://a.example/* | https://b.example/",
    ]) == refusal("fixes.txt:3: a move needs /* on both sides, or on neither")
    expect run_corrected([
      "move | https://a.example/ | https://b.example/ann",
      "move | http://www.b.example/* | https://c.example/*",
    ]) == refusal("fixes.txt:2: line 3 would move this new address again, but moves don't chain")
    expect read_file("out/directory.opml") is none and read_file("out/seeds.txt") is none
  })
}

// The longest address

test "an address of 8,000 bytes is kept, even with a fragment on top" with scenarios {
  with_empty_disk(() => {
    save_lists([("Ann", links(["{address_of_size(8000)}#top"]))])
    expect run_command("saved out").exit_code == 0
    expect read_file("out/seeds.txt") == "{address_of_size(8000)}\n"
  })
}

test "a longer address stops the run in the index, and is skipped in a list" with scenarios {
  shown = "the address that starts \"{address_of_size(100)}\""
  with_sample_lists(() => {
    write_file("saved/index.txt", "{saved_index}\n{address_of_size(8001)} | unused.opml")
    expect run_command("saved out") == refusal("index.txt:4: {shown} is too long")
    expect read_file("out/seeds.txt") is none

    save_lists([("ann", links([address_of_size(8001), "https://b.example/"]))])
    expect run_command("saved out") == CommandResult {
      exit_code: 1,
      stderr: """
        weave: ann:1: skipped {shown}, which is too long
        weave: wrote 1 site from 1 curator, with 1 problem

        """,
    }

    expect read_file("out/seeds.txt") == "https://b.example/\n"
  })
}

// Keeping the inputs safe

test "an input is never overwritten" with scenarios {
  with_sample_lists(() => {
    write_file("out/seeds.txt", "Sky | Space")
    expect run_command("saved out --aliases ./out/seeds.txt")
      == refusal("seeds.txt: this is one of the inputs, so choose another OUT folder")
    expect read_file("out/seeds.txt") == "Sky | Space"

    // This copy is in the index, though nothing includes it.
    write_file("saved/index.txt", "{saved_index}\nhttps://cy.example/ | more/directory.opml")
    write_file("saved/more/directory.opml", sky)
    expect run_command("saved saved/more")
      == refusal("directory.opml: this is one of the inputs, so choose another OUT folder")
    expect read_file("saved/more/directory.opml") == sky

    // Writing beside the inputs is fine, and so is replacing earlier output.
    for _ in 0..2 { expect run_command("saved saved").exit_code == 0 }
  })
}

test "the corrections are never overwritten" with scenarios {
  name = each("seeds.txt", "directory.opml")
  with_sample_lists(() => {
    write_file("out/{name}", "block | *.spam.example")
    expect run_command("saved out --corrections out/{name}")
      == refusal("{name}: this is one of the inputs, so choose another OUT folder")
    expect read_file("out/{name}") == "block | *.spam.example"
  })
}

// Trouble in writing

test "output that can't be written is exit code 3" with scenarios {
  with_sample_lists(() => {
    write_file("out/directory.opml/in the way", "")
    stderr = "weave: can't write the output: out/directory.opml: it's a folder\n"
    expect run_command("saved out") == CommandResult { exit_code: 3, stderr }
    expect read_file("out/seeds.txt") is none
  })
}

test "two runs at once leave both files from one of them" with scenarios {
  with_sample_lists(() => {
    write_file("other/index.txt", "https://cy.example/ | cy.opml | Cy")
    write_file("other/cy.opml", sky)
    check_concurrent("saved out", "other out")
  })
}

test "whatever fails, each output is the old one or the new one" with scenarios {
  with_sample_lists(() => {
    expect run_command("saved whole").exit_code == 0
    write_file("out/directory.opml", "old")
    write_file("out/seeds.txt", "old")

    exit_code = simulate(() => run_command("saved out")).exit_code
    for name in ["directory.opml", "seeds.txt"] {
      written = read_file("out/{name}")
      is_new = written == read_file("whole/{name}")
      if exit_code == 0 { expect is_new } else { expect is_new or written == "old" }
    }
  })
}
