// The whole command on lists that include others.
import server/scenarios { CommandResult, read_file, run_command }
import ../main { with_empty_disk }
import ./helpers { expect_problems, folder, links, save_lists, sites_shown, success }

// Each row is FILE | CURATOR. The lists are side by side, so one includes another by its file's
// name.
fn index_of(rows: [Str]) -> List<Text> {
  rows.map(row => "https://lists.example/{row.cut(' ').0} | {row}")
}

fn include(name: Str, file: Str) -> Text { "<outline text='{name}' type='include' url='{file}'/>" }

test "an include keeps its folder though its curator is named for both lists" with scenarios {
  site = links(["https://a.example/"])
  with_empty_disk(() => {
    save_lists(
      [
        ("ann", include("Astronomy", "sky")),
        ("sky", site),
        ("bob", folder("Misc", site)),
        ("cy", folder("Astronomy", site)),
      ],
      index_of(["ann | Ann", "sky | Ann", "bob | Bob", "cy | Cy"]),
    )
    expect run_command("saved out") == success("wrote 1 site from 3 curators, with 0 problems")
    expect sites_shown() == ["Astronomy/ https://a.example/ by Ann | Bob | Cy"]
  })
}

test "a curator's list counts after the one that includes it, but only for them" with scenarios {
  with_empty_disk(() => {
    save_lists(
      [
        ("ann", include("Astronomy", "sky") + folder("Food", links(["https://b.example/"]))),
        (
          "sky",
          folder("Maps", links(["https://a.example/", "https://b.example/", "https://c.example/"])),
        ),
        ("cy", folder("Maps", links(["https://c.example/"]))),
      ],
      index_of(["sky | Ann", "ann | Ann", "sky | Bob", "cy | Cy"]),
    )
    expect run_command("saved out") == success("wrote 3 sites from 3 curators, with 0 problems")
    expect sites_shown() == [
      "Astronomy/Maps/ https://a.example/ by Ann | Bob",
      "Food/ https://b.example/ by Ann | Bob",
      "Maps/ https://c.example/ by Ann | Bob | Cy",
    ]
  })
}

test "a circle of a curator's lists starts from the first of them in the index" with scenarios {
  with_empty_disk(() => {
    save_lists(
      [
        ("ann", include("Astronomy", "sky") + links(["https://b.example/"])),
        ("sky", links(["https://a.example/"]) + include("Home", "ann")),
      ],
      index_of(["ann | Ann", "sky | Ann"]),
    )
    expect_problems("wrote 2 sites from 1 curator, with 2 problems")
    expect sites_shown() == ["Astronomy/ https://a.example/ by Ann", "https://b.example/ by Ann"]
  })
}

test "including a curator's list by its old address doesn't take their credit" with scenarios {
  with_empty_disk(() => {
    save_lists(
      [
        ("ann", "<outline url='https://old.example/bob.opml'/>"),
        ("bob", folder("Computers", links(["https://bits.example/"]))),
      ],
      index_of(["ann | Ann", "bob | Bob"]) + ["https://old.example/bob.opml | bob"],
    )
    expect run_command("saved out").exit_code == 0
    expect sites_shown() == ["Computers/ https://bits.example/ by Bob"]
  })
}

// The club's address has a query.
const club_index: List<Text> = [
  "https://ann.example/l.opml | ann | Ann",
  "https://club.example/list.opml?raw=1 | club",
]

test "a link to a list is read though it has a query" with scenarios {
  anns = links(["https://club.example/list.opml?raw=1", "https://view.example/?u=list.opml"])
  clubs = links(["https://a.example/", "https://b.example/"])
  with_empty_disk(() => {
    save_lists([("ann", anns), ("club", clubs)], club_index)
    expect run_command("saved out") == success("wrote 3 sites from 1 curator, with 0 problems")
    expect read_file("out/seeds.txt")
      == "https://a.example/\nhttps://b.example/\nhttps://view.example/?u=list.opml\n"
  })
}

test "a link to a list is reported if the index has it only with another query" with scenarios {
  anns = links(["https://club.example/list.opml?raw=2", "https://a.example/"])
  with_empty_disk(() => {
    save_lists([("ann", anns), ("club", links(["https://b.example/"]))], club_index)
    expect run_command("saved out") == CommandResult {
      exit_code: 1,
      stderr: """
        weave: ann:1: the included list https://club.example/list.opml?raw=2 isn't in the index
        weave: wrote 1 site from 1 curator, with 1 problem

        """,
    }
  })
}
