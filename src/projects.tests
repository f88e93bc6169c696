// A checkout, a bare repository or a package goes through every stage whole, or not at all.
import server/scenarios { CommandResult }
import ./scene { leave_file, link_on_drive, output_of, run_on, with_drive }

test "a push keeps all of a bare repository, whatever its name" with scenarios {
  paths: List<Text> = [
    "site/HEAD", "site/config", "site/objects/ab/cd", "site/refs/heads/main", "notes/HEAD",
    "notes/old/x.txt",
  ]

  expect run_on(paths, "preview drive --on 2099-01-01", "site/refs/heads/main,Ann,2098-12-31\n")
    == CommandResult {
      stdout: """
        Go on notice:
          B1 (1 file; the front desk)
            notes/HEAD
          B2 (1 file; the front desk)
            notes/old/x.txt

        """,
    }
}

test "a saved iMovie library keeps its footage, and idle packages go on notice whole"
    with scenarios {
  saved = "Film.imovielibrary/Event/CurrentVersion.imovieevent"
  var paths: List<Text> = ["Film.imovielibrary/Event/Original Media/clip.mov", saved]
  var stdout = "Go on notice:\n"
  for at, root in [
    "a.xcodeproj", "b.Framework", "c.bundle", "d.GRAFFLE", "e.musiclibrary", "f.aplibrary",
    "g.lrdata", "h.vmwarevm",
  ] {
    stdout.add("  B{at + 1} (2 files; the front desk)\n")
    for name in ["Data/one.bin", "index.xml"] {
      paths.push("{root}/{name}")
      stdout.add("    {root}/{name}\n")
    }
  }

  expect run_on(paths, "preview drive --on 2099-01-01", "{saved},Ann,2098-12-31\n")
    == CommandResult { stdout }
}

test "an edit keeps all of a checkout whose .git is a link" with scenarios {
  with_drive(() => {
    leave_file("site/doc/b", "", 200)
    leave_file("site/src/a", "", 0)
    link_on_drive("site/.git")
    expect not output_of("preview drive").contains("site/")
  })
}
