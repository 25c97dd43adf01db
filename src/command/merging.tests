// The whole command on sites that are listed more than once: which are merged, and where they go.
import server/scenarios { read_file, run_command, write_file }
import ../main { with_empty_disk }
import ./helpers { folder, links, save_lists, sites_shown, success }

test "the spellings of an address are one site, unless its path's case differs" with scenarios {
  anns = links([
    "http://München.example",
    "https://xn--mnchen-3ya.example:443/#top",
    "https://me@A.example/x/../%7Eann",
    "www.a.example/~ann/",
    "https://a.example/~Ann",
  ])
  with_empty_disk(() => {
    save_lists([("Ann", anns)])
    expect run_command("saved out") == success("wrote 3 sites from 1 curator, with 0 problems")
    expect read_file("out/seeds.txt")
      == "https://a.example/~Ann\nhttps://a.example/~ann\nhttps://xn--mnchen-3ya.example/\n"
  })
}

test "two curators whose folders are aliases outvote one who repeats a site" with scenarios {
  site = links(["https://a.example/"])
  with_empty_disk(() => {
    save_lists([
      ("Ann", folder("Food", site.repeat(3))),
      ("Bob", folder("COMPUTERS", site)),
      ("Cy", folder("Blogroll", folder("tech", folder("Computers", site)))),
    ])
    write_file("aliases.txt", "# Folders\nTechnology | Tech | Computers\n- | Blogroll\n")
    expect run_command("saved out --aliases aliases.txt")
      == success("wrote 1 site from 3 curators, with 0 problems")
    expect sites_shown() == ["Technology/ https://a.example/ by Ann | Bob | Cy"]
  })
}

test "a curator votes for their first folder, and a tie goes to the first voter" with scenarios {
  site = links(["https://a.example/"])
  comment = "<outline text='Food' isComment='true'>{site}{links(["https://b.example/"])}</outline>"
  with_empty_disk(() => {
    save_lists([
      ("Ann", site + comment),
      ("Bob", folder("Sky", site) + folder("Food", site)),
      ("Cy", folder("Food", site)),
    ])
    expect run_command("saved out") == success("wrote 1 site from 3 curators, with 0 problems")
    expect sites_shown() == ["Sky/ https://a.example/ by Ann | Bob | Cy"]
  })
}
