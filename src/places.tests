// Held files come back beside whatever has taken their folder's place, and never into it.
import io
import sim
import server/scenarios { main_host, move_clock, run_command, write_file }
import ./main
import ./older_ledgers { ledger_of_claimed_bundles, ledger_with_held_checkout }
import ./pauses { at_each_point }
import ./people { Rights, anns, bobs, give_to, rights_of, set_rights, teams }
import ./permissions { Mode }
import ./projects { Layout }
import ./scene {
  apply_after, apply_with_faults, delete, deliver_all, files_in, has_doubled_file, leave_file,
  link_on_drive, make_on_drive, output_of, paths_on_drive, reach_holding, with_files,
}

test "a private file doesn't return into another member's folder of that name" with scenarios {
  with_files(["ann/tax.pdf"], () => {
    set_rights("ann", anns)
    reach_holding()
    delete("ann")
    leave_file("ann/tax2.pdf", "", 0)
    set_rights("ann", bobs)

    outcome = run_command("apply drive")
    expect outcome.exit_code == 0 and outcome.stderr.contains("ann (returned)")
    expect paths_on_drive() == ["ann (returned)/tax.pdf", "ann/tax2.pdf"]
    expect rights_of("ann (returned)") == anns and rights_of("ann") == bobs
  })
}

test "a new clone, a new package and a file in a folder's place are left as they are"
    with scenarios {
  scenarios.run(main.main, autostart: false, () => {
    held: List<List<Str>> = [
      ["Talk.key/Data/a.png", "Talk.key/Index.zip"],
      ["a/x.txt"],
      ["a/y.txt"],
      ["site/.git/HEAD", "site/.git/refs/heads/old", "site/doc/b.txt"],
    ]

    var listed = "Return to use:\n"
    for at, paths in held {
      listed.add("  B{at + 1} ({paths.size.with_noun("file", "files")}; the front desk): claimed\n")
      for path in paths {
        write_file("drive/Lost property/B{at + 1}/{path}", "old\n")
        listed.add("    {path}\n")
      }
    }

    for path in ["Talk.key/Index.zip", "a", "site/.git/HEAD", "site/index.html"] {
      write_file("drive/{path}", "newer\n")
    }

    write_file("office/uploads.csv", "path,member,date\n")
    write_file("office/ledger.json", ledger_of_claimed_bundles(held))

    outcome = run_command("apply drive")
    expect outcome.exit_code == 0 and outcome.stdout == listed
    expect outcome.stderr.contains("site (returned)")
    expect output_of("preview drive --on 2099-01-01") == """
      Go on notice:
        B5 (2 files; the front desk)
          Talk (returned).key/Data/a.png
          Talk (returned).key/Index.zip
        B6 (1 file; the front desk)
          Talk.key/Index.zip
        B7 (1 file; the front desk)
          a
        B8 (2 files; the front desk)
          a (returned)/x.txt
          a (returned)/y.txt
        B9 (3 files; the front desk)
          site (returned)/.git/HEAD
          site (returned)/.git/refs/heads/old
          site (returned)/doc/b.txt
        B10 (2 files; the front desk)
          site/.git/HEAD
          site/index.html

      """
  })
}

// Unless it's a project, these are three bundles.
const names: List<Text> = ["README", "doc/old/a", "src/b"]

fn folders_of(root: Str) -> List<Text> { ["top", root, "{root}/doc", "{root}/doc/old"] }

// Ann's files below `root` are in holding, and claimed. The story gets them by their own paths.
fn with_claimed(root: Str, layout: Layout?, story: fn(Map<Text, Text>)) {
  with_files([], () => {
    for at, name in names { leave_file("{root}/{name}", "old {name}", 200 + at) }
    if layout is some(repository) { repository.mark(root) }
    for folder in folders_of(root) { set_rights(folder, teams) }
    held = files_in("drive")
    reach_holding()
    for name in names { _ = output_of("claim {root}/{name}") }
    story(held)
  })
}

// The files, with those below one folder moved to another.
fn moved(files: Map<Text, Text>, from: Str, to: Str) -> Map<Text, Text> {
  Map.of_pairs(files.map((path, text) => {
    (if path.strip_prefix("{from}/") is some(rest) { "{to}/{rest}" } else { path }, text)
  }))
}

fn joined(files: Map<Text, Text>, others: Map<Text, Text>) -> Map<Text, Text> {
  Map.of_pairs([files, others].flat_map(some_files => some_files.map((path, text) => (path, text))))
}

fn files_in_use() -> Map<Text, Text> {
  files_in("drive").filter((path, _) => not path.starts_with("Lost property/"))
}

fn entries_below(folder: Str) -> List<io.Entry> {
  entries = main_host().run_function(() => io.Folder.open_to_read("drive").walk(enter: _ => true))
  entries.filter(entry => entry.name.starts_with("{folder}/"))
}

// What has a folder's name when its files return, and whether they have to go elsewhere.
table Successor  | displaces: Bool {
  nothing        | false
  own_folder     | false
  runners_folder | false
  others_folder  | true
  file           | true
  link           | true
}

fn Successor.take_over(self, folder: Str) {
  delete(folder)
  if self is :own_folder | :runners_folder | :others_folder { make_on_drive(folder) }
  match self {
    :nothing | :runners_folder => {}
    :own_folder => set_rights(folder, anns)
    :others_folder => set_rights(folder, bobs)
    :file => leave_file(folder, "new", 0)
    :link => link_on_drive(folder)
  }
}

table Sort | root: Str      | spare: Str                | layout: Layout? {
  plain    | "top/my.work"  | "top/my.work (returned)"  | none
  package  | "top/Talk.Key" | "top/Talk (returned).Key" | none
  clone    | "top/site"     | "top/site (returned)"     | Layout.clone
  linked   | "top/site"     | "top/site (returned)"     | Layout.linked
  bare     | "top/site"     | "top/site (returned)"     | Layout.bare
}

test "whatever has a folder's name, at any level, the files return where the rules say"
    with scenarios {
  set_time_limit(120s)
  sort = each(Sort.all)
  with_claimed(sort.root, sort.layout, held => {
    level = each(0..4)
    folders = folders_of(sort.root)
    successor = each(Successor.all)
    successor.take_over(folders[level])
    (before, rights) = (files_in_use(), rights_of(folders[level]))

    // No part of a project goes anywhere without the rest.
    from = folders[if sort is :plain { level } else { min(level, 1) }]
    to: Text = if not successor.displaces {
      from
    } else if from == sort.root {
      sort.spare
    } else {
      "{from} (returned)"
    }

    outcome = run_command("apply drive")
    expect outcome.exit_code == 0 and files_in("drive") == joined(before, moved(held, from, to))
    expect held.all((path, _) => outcome.stdout.contains("    {path}\n"))
    expect outcome.stderr.lines().size == if successor.displaces { 1 } else { 0 }
    if successor is not :nothing { expect rights_of(folders[level]) == rights }
    if successor.displaces {
      expect outcome.stderr.contains(to) and entries_below(folders[level]).is_empty()
      for folder in folders[level..] { expect rights_of(folder.replace(from, to)) == teams }
    }
  })
}

test "a project with any name taken returns whole, under the first free number" with scenarios {
  set_time_limit(120s)
  sort = each(Sort.all[1..])
  with_claimed(sort.root, sort.layout, held => {
    if each(false, true) { delete(sort.root) }
    taken = held.keys()[each(0..held.size)]
    leave_file(if each(false, true) { taken } else { "{taken}/inside" }, "new", 0)
    is_spare_taken = each(false, true)
    if is_spare_taken { make_on_drive(sort.spare) }

    before = files_in_use()
    to = sort.spare.replace(")", if is_spare_taken { " 2)" } else { ")" })
    outcome = run_command("apply drive")
    expect outcome.exit_code == 0 and outcome.stderr.contains(to)
    expect files_in("drive") == joined(before, moved(held, sort.root, to))
  })
}

// A power cut may leave a file in holding as well, and that copy may go anywhere but in a project.
fn expect_only_at(place: Str, held: Map<Text, Text>, others: Map<Text, Text>, is_doubled: Bool) {
  expected = joined(others, moved(held, "top/site", place))
  found = files_in("drive").filter((path, _) => {
    not is_doubled
      or expected.has(path)
      or ["top/site/", "{place}/"].any(it => path.starts_with(it))
  })

  expect found == expected
  expect files_in("drive/Lost property").is_empty()
}

test "whatever fails, a project returns whole, and isn't mixed into another" with scenarios {
  set_time_limit(120s)
  with_claimed("top/site", Layout.clone, held => {
    taken: Str? = each(none, ".git/HEAD", "src/b")
    if taken is some(name) { leave_file("top/site/{name}", "new", 0) }
    before = files_in_use()
    apply_with_faults()

    is_doubled = has_doubled_file()
    expect run_command("apply drive").exit_code == 0
    place = if taken is none { "top/site" } else { "top/site (returned)" }
    expect_only_at(place, held, before, is_doubled)
  })
}

test "whatever fails, bundles share one new folder, and none enters the other member's"
    with scenarios {
  set_time_limit(120s)
  with_claimed("top/site", none, held => {
    Successor.others_folder.take_over("top/site")
    apply_with_faults()
    is_doubled = has_doubled_file()
    expect run_command("apply drive").exit_code == 0 and entries_below("top/site").is_empty()
    if is_doubled {
      expect moved(held, "top/site", "top/site (returned)")
        .all((path, _) => { files_in("drive").has(path) })
    } else {
      expect files_in("drive") == moved(held, "top/site", "top/site (returned)")
    }
  })
}

// Somebody acts at each point of a run, which then goes on or is killed, and is run again. Returns
// what they did, or none if the run had ended.
fn interrupt<T>(points: Int, act: concurrent fn() -> T) -> T? {
  is_killed = each(false, true)
  done = at_each_point(points, caller => {
    if is_killed { sim.kill(caller) }
    act()
  })

  expect run_command("apply drive").exit_code == 0 and files_in("drive/Lost property").is_empty()
  done
}

test "whenever another member replaces a folder, no file enters theirs" with scenarios {
  set_time_limit(120s)
  with_files(["ann/tax.pdf"], () => {
    set_rights("ann", anns)
    reach_holding()
    _ = output_of("claim B1")
    was_replaced = interrupt(150, () => {
      if not files_in("drive/ann").is_empty() { return false }
      Successor.others_folder.take_over("ann")
      true
    })

    expect paths_on_drive()
      == [if was_replaced == true { "ann (returned)/tax.pdf" } else { "ann/tax.pdf" }]
  })
}

test "whenever a project is cloned again, the new one is left as it is" with scenarios {
  set_time_limit(120s)
  with_claimed("top/site", Layout.clone, _ => {
    clone = interrupt(300, () => {
      delete("top/site")
      for name in [".git/HEAD", "index.html"] { leave_file("top/site/{name}", "new", 0) }
      files_in("drive/top/site")
    })

    if clone is some(files) { expect files_in("drive/top/site") == files }
  })
}

test "whenever one of a project's names is taken, all its other files end up together"
    with scenarios {
  set_time_limit(120s)
  with_claimed("top/site", Layout.clone, held => {
    _ = interrupt(300, () => leave_file("top/site/doc/old/a", "new", 0))
    expect ["top/site", "top/site (returned)"].any(place => {
      moved(held, "top/site", place).all((path, text) => {
        files_in("drive").get(path) == text or path == "top/site/doc/old/a"
      })
    })

    expect files_in("drive/top/site").all((path, _) => not path.contains("(returned)"))
  })
}

test "a folder that a killed run emptied is still known by its old owner" with scenarios {
  set_time_limit(120s)
  with_files(["ann/tax.pdf"], () => {
    set_rights("ann", anns)
    _ = apply_after(0)
    deliver_all()
    move_clock(24h * 15)
    apply_with_faults()
    if not files_in("drive/ann").is_empty() { return }

    Successor.others_folder.take_over("ann")
    for command in ["apply drive", "claim B1", "apply drive"] { _ = run_command(command) }
    expect paths_on_drive() == ["ann (returned)/tax.pdf"] and rights_of("ann (returned)") == anns
  })
}

test "a new folder doesn't take the name of one that returns in the same run" with scenarios {
  with_files(["Lost property/B8/a/x", "Lost property/B9/a (returned)/y", "a"], () => {
    expect run_command("apply drive").exit_code == 0
    expect paths_on_drive() == ["a", "a (returned 2)/x", "a (returned)/y"]
  })
}

test "a file and a folder of one name both return in one run" with scenarios {
  (file, folder) = each(("B8", "B9"), ("B9", "B8"))
  below = each("x", "b/x", "b.app/x")
  with_files(["Lost property/{file}/a"[..], "Lost property/{folder}/a/{below}"[..]], () => {
    expect run_command("apply drive").exit_code == 0
    expected: List<Text> = if file == "B8" {
      ["a", "a (returned)/{below}"]
    } else {
      ["a (returned)", "a/{below}"]
    }

    expect paths_on_drive() == expected
  })
}

test "a folder that's made again counts as the runner's, even if the disk maps their id"
    with scenarios {
  with_files(["ann/tax.pdf"], () => {
    set_rights("ann", anns)
    give_to(65534, "")
    main_host().edit_disk(disk => { disk.mapped_user = 65534 })
    reach_holding()
    delete("ann")
    _ = output_of("claim B1")
    expect run_command("apply drive").exit_code == 0 and paths_on_drive() == ["ann/tax.pdf"]
  })
}

test "the bundles of a split project go together, but two copies of one stay apart" with scenarios {
  with_files([], () => {
    for path in ["B1/x.app/a", "B2/x.app/b", "B3/x.app/a", "B3/x.app/c"] {
      leave_file("Lost property/{path}", path[..2], 200)
    }

    is_taken = each(false, true)
    if is_taken { leave_file("x.app/b", "new", 0) }
    outcome = run_command("apply drive")
    expect outcome.exit_code == 0 and outcome.stderr.contains("x (returned).app")
    (split, other) = if is_taken { (" (returned)", " (returned 2)") } else { ("", " (returned)") }
    expect files_in("drive/x{split}.app") == Map.of_pairs([("a", "B1"), ("b", "B2")])
    expect files_in("drive/x{other}.app") == Map.of_pairs([("a", "B3"), ("c", "B3")])
  })
}

test "a new file in a project that takes none of its names leaves it its place" with scenarios {
  sort = each(Sort.all[1..])
  with_claimed(sort.root, sort.layout, held => {
    leave_file("{sort.root}/doc/notes", "new", 0)
    before = files_in_use()
    _ = apply_after(0)
    expect files_in("drive") == joined(before, held)
  })
}

test "whatever fails on the way to holding, a project that's then edited stays together"
    with scenarios {
  set_time_limit(120s)
  with_files([], () => {
    for name in names { leave_file("top/x.app/{name}", "old {name}", 200) }
    _ = apply_after(0)
    deliver_all()
    move_clock(24h * 15)
    apply_with_faults()

    leave_file("top/x.app/README", "new", 0)
    expect run_command("apply drive").exit_code == 0
    expect files_in("drive/top/x.app").all((path, _) => names.has(path))
    expect ["x.app", "x (returned).app"].any(place => {
      names[1..].all(name => files_in("drive/top/{place}").get(name) == "old {name}")
    })
  })
}

test "a repository isn't mixed into one of another kind, even with no name in common"
    with scenarios {
  set_time_limit(120s)
  layout = each(Layout.all)
  with_claimed("top/site", layout, held => {
    other = each(Layout.all.filter(kind => kind.link is none))
    delete("top/site")
    other.mark("top/site")
    before = files_in_use()
    expect run_command("apply drive").exit_code == 0
    expect files_in("drive") == joined(before, moved(held, "top/site", "top/site (returned)"))
  })
}

test "a checkout that an earlier version held isn't mixed into one of another kind" with scenarios {
  with_files(
    ["Lost property/B1/site/.git/HEAD", "Lost property/B1/site/README", "site/.hg/store"],
    () => {
      write_file("office/ledger.json", ledger_with_held_checkout)
      expect output_of("claim site/README")
        == "B1 is claimed, and returns to use at the next apply.\n"
      outcome = run_command("apply drive")
      expect outcome.exit_code == 0 and outcome.stderr.contains("site (returned)")
      expect outcome.stdout.starts_with(
        "Return to use:\n  B1 (2 files; the front desk): claimed\n    site/.git/HEAD\n    site/README\n"
      )
      expect paths_on_drive()
        == ["site (returned)/.git/HEAD", "site (returned)/README", "site/.hg/store"]
    },
  )
}

// Each folder below this one, by its path from there.
fn tree_of(root: Str) -> Map<Text, Rights?> {
  folders = entries_below(root).filter(entry => entry.stat.kind is :folder)
  Map.of(folders, entry => (Text(entry.name[root.size..]), rights_of(entry.name)))
}

table Twig | path: Str {
  refs     | "refs"
  deep     | "refs/heads/old"
  beside   | "doc/empty"
  nested   | "src/x.app/Contents"
}

data Hollow { twig: Twig, is_anns: Bool, mode: Mode }
type Loss = nothing | empty_folders | project | above | place

// Holds and claims a project that has these empty folders. The story gets all of its folders.
fn with_hollows(sort: Sort, hollows: [Hollow], story: fn(Map<Text, Rights?>)) {
  with_files([], () => {
    for name in names { leave_file("{sort.root}/{name}", "old {name}", 200) }
    if sort.layout is some(layout) { layout.mark(sort.root) }
    for hollow in hollows {
      path = "{sort.root}/{hollow.twig.path}"
      make_on_drive(path)
      set_rights(path, Rights { ..if hollow.is_anns { anns } else { bobs }, mode: hollow.mode })
    }

    tree = tree_of(sort.root)
    reach_holding()
    _ = output_of("claim B1")
    story(tree)
  })
}

test "any project comes back with all of its folders as they were, wherever it goes" (
  sort: Sort,
  hollows: [Hollow; 3],
  loss: Loss,
) with scenarios {
  if sort is :plain { return }
  with_hollows(sort, hollows, tree => {
    match loss {
      :nothing => {}
      :empty_folders => for hollow in hollows { delete("{sort.root}/{hollow.twig.path}") }
      :project => delete(sort.root)
      :above => delete("top")
      :place => Successor.file.take_over(sort.root)
    }

    outcome = run_command("apply drive")
    expect outcome.exit_code == 0 and not outcome.stderr.contains("check who may use")
    expect tree_of(if loss is :place { sort.spare } else { sort.root }) == tree
  })
}

test "whatever fails, a project's empty folders come back" with scenarios {
  set_time_limit(120s)
  with_hollows(:package, [Hollow { twig: :deep, is_anns: true, mode: 0o750 }], tree => {
    delete(Sort.package.root)
    apply_with_faults()
    expect run_command("apply drive").exit_code == 0
    expect tree_of(Sort.package.root).keys().sorted() == tree.keys().sorted()
  })
}
