// A checkout, a bare repository or a package goes through every stage whole, or not at all.
import server/scenarios { CommandResult }
import ./older_ledgers { replace_in_ledger }
import ./people { rights_of }
import ./scene {
  apply_after, delete, deliver_all, files_in, first_plan, leave_file, link_on_drive, make_on_drive,
  move_on_drive, output_of, paths_on_drive, reach_holding, run_on, with_drive, with_files,
}

test "a push keeps all of a bare repository, whatever its name" with scenarios {
  paths: List<Text> = [
    "site/HEAD", "site/config", "site/objects/ab/cd", "site/refs/heads/main", "notes/HEAD",
    "notes/old/x.txt",
  ]

  expect run_on(paths, "preview drive --on 2099-01-01", "site/refs/heads/main,Ann,2098-12-31\n")
    == CommandResult {
      stdout: """
        Go on notice:
          B1 (1 file; the front desk)
            notes/HEAD
          B2 (1 file; the front desk)
            notes/old/x.txt

        """,
    }
}

test "a saved iMovie library keeps its footage, and idle packages go on notice whole"
    with scenarios {
  saved = "Film.imovielibrary/Event/CurrentVersion.imovieevent"
  var paths: List<Text> = ["Film.imovielibrary/Event/Original Media/clip.mov", saved]
  var stdout = "Go on notice:\n"
  for at, root in [
    "a.xcodeproj", "b.Framework", "c.bundle", "d.GRAFFLE", "e.musiclibrary", "f.aplibrary",
    "g.lrdata", "h.vmwarevm",
  ] {
    stdout.add("  B{at + 1} (2 files; the front desk)\n")
    for name in ["Data/one.bin", "index.xml"] {
      paths.push("{root}/{name}")
      stdout.add("    {root}/{name}\n")
    }
  }

  expect run_on(paths, "preview drive --on 2099-01-01", "{saved},Ann,2098-12-31\n")
    == CommandResult { stdout }
}

test "an edit keeps all of a checkout whose .git is a link" with scenarios {
  with_drive(() => {
    leave_file("site/doc/b", "", 200)
    leave_file("site/src/a", "", 0)
    link_on_drive("site/.git")
    expect not output_of("preview drive").contains("site/")
  })
}

// What shows that the folder `site` is a repository: a file, an empty folder and a link.
pub table Layout | file: Str?       | folder: Str? | link: Str? {
  clone          | ".git/HEAD"      | none         | none
  worktree       | ".git"           | none         | none
  linked         | none             | none         | ".git"
  mercurial      | ".hg/store/data" | none         | none
  linked_hg      | none             | none         | ".hg"
  subversion     | ".svn/wc.db"     | none         | none
  bare           | "HEAD"           | "objects"    | none
}

pub fn Layout.mark(self, root: Str) {
  if @file is some(name) { leave_file("{root}/{name}", name, 400) }
  if @folder is some(name) { make_on_drive("{root}/{name}") }
  if @link is some(name) { link_on_drive("{root}/{name}") }
}

// As README.md lists them.
const endings: List<Text> = [
  ".aplibrary", ".app", ".band", ".bundle", ".fcpbundle", ".framework", ".git", ".graffle",
  ".imovielibrary", ".key", ".logicx", ".lrdata", ".musiclibrary", ".numbers", ".pages",
  ".photoslibrary", ".rtfd", ".scriv", ".sparsebundle", ".vmwarevm", ".xcodeproj",
]

// Only a project would keep these together.
const unrelated_names: List<Text> = ["README", "doc/old/a", "src/b"]

fn leave_unrelated_files(root: Str) {
  for at, name in unrelated_names { leave_file("{root}/{name}", name, 200 + at) }
}

fn run_stages(count: Int) {
  for _ in 0..count {
    _ = apply_after(31)
    deliver_all()
  }
}

// While one file is in use, all of them stay. Once it isn't, they all enter holding together.
fn expect_one_fate(root: Str) {
  for _ in 0..3 {
    leave_file("{root}/src/fresh", "fresh", 0)
    run_stages(1)
    expect unrelated_names.all(name => files_in("drive/{root}").has(name))
  }

  count = files_in("drive/{root}").size
  _ = apply_after(91)
  deliver_all()
  expect apply_after(15).contains("({count} files; the front desk)\n    {root}/")
  expect files_in("drive/{root}").is_empty()
}

test "any repository has one fate, even if it had been split before it was known for one"
    with scenarios {
  set_time_limit(120s)
  with_drive(() => {
    root = each("site", "up/my.site")
    leave_unrelated_files(root)
    run_stages(each(0..=2))
    each(Layout.all).mark(root)
    expect_one_fate(root)
  })
}

test "any package has one fate" with scenarios {
  set_time_limit(120s)
  with_drive(() => {
    ending = endings[each(0..endings.size)]
    root = each(Text("Film{ending}"), "up/Film{ending.upper_ascii()}")
    leave_unrelated_files(root)
    expect_one_fate(root)
  })
}

test "a folder that only looks like a repository isn't kept whole" with scenarios {
  with_drive(() => {
    leave_unrelated_files("site")
    leave_file("site/src/fresh", "", 0)
    names = each(
      ["HEAD", "objects"],
      ["HEAD/a", "objects/b"],
      ["HEAD", "doc/objects/b"],
      ["doc/HEAD", "objects/b"],
      ["head", "objects/b"],
    )
    for name in names { leave_file("site/{name}", "", 400) }
    expect output_of("preview drive").contains("site/README")
  })
}

test "a claimed bare repository gets its empty folder refs back" with scenarios {
  with_files(["site.git/HEAD", "site.git/objects/pack/a"], () => {
    make_on_drive("site.git/refs")
    reach_holding()
    delete("site.git")
    _ = output_of("claim B1")
    _ = apply_after(0)
    expect rights_of("site.git/refs") is not none
  })
}

test "only a folder that's part of a project is widened" {
  found = Projects.find([("site/.git/HEAD", :file), ("own/a", :file)])
  expect found.widen(["own/tax", "site/src/a", "lib/.git", "x.app/b"])
    == ["own/tax", "site", "lib", "x.app"]
}

test "no part of a repository that's in use goes on notice" with scenarios {
  with_drive(() => {
    (own_file, old_file, new_file) = each(
      ("worktree/.git", "worktree/src/old.c", "worktree/README"),
      ("bare.git/HEAD", "bare.git/objects/aa/bb", "bare.git/refs/heads/main"),
    )
    for path in [own_file, old_file] { leave_file(path, "", 200) }
    leave_file(new_file, "", 0)
    expect output_of("preview drive") == first_plan
  })
}

test "no part of a package that's in use goes on notice, even in capitals" with scenarios {
  with_drive(() => {
    leave_file("Talk.KEY/Data/a.png", "", 200)
    leave_file("Talk.KEY/Index.zip", "", 1)
    expect output_of("preview drive") == first_plan
  })
}

test "a package that an earlier version split into bundles comes back whole" with scenarios {
  with_drive(() => {
    // Under this name, it's split as the earlier version split Talk.KEY.
    for path in ["Talk.K_Y/Data/a.png", "Talk.K_Y/Index.zip"] { leave_file(path, path, 200) }
    reach_holding()
    for label in ["B1", "B2"] {
      move_on_drive("Lost property/{label}/Talk.K_Y", "Lost property/{label}/Talk.KEY")
    }

    move_on_drive("Talk.K_Y", "Talk.KEY")
    replace_in_ledger("Talk.K_Y", "Talk.KEY")

    if each(true, false) { _ = output_of("claim Talk.KEY/Index.zip") }
    _ = apply_after(31)
    expect paths_on_drive() == ["Talk.KEY/Data/a.png", "Talk.KEY/Index.zip", "rota.txt"]
    expect apply_after(91).starts_with("Go on notice:\n  B5 (2 files; the front desk)\n")
  })
}

test "a package in capitals goes on notice whole" with scenarios {
  rows = "Talk.KEY/Data/a.png,Ann,2020-01-01\nTalk.KEY/Index.zip,Ann,2020-01-01\n"
  outcome =
    run_on(["Talk.KEY/Data/a.png", "Talk.KEY/Index.zip"], "preview drive --on 2099-01-01", rows)
  expect outcome == CommandResult {
    stdout: "Go on notice:\n  B1 (2 files; ann)\n    Talk.KEY/Data/a.png\n    Talk.KEY/Index.zip\n",
  }
}

test "an upload keeps all of a bare repository whose ending has a capital" with scenarios {
  rows = "site.Git/HEAD,Bob,2098-12-31\n"
  outcome =
    run_on(["site.Git/HEAD", "site.Git/objects/ab/cd"], "preview drive --on 2099-01-01", rows)
  expect outcome == CommandResult { stdout: "Nothing is abandoned.\n" }
}
