// Held files come back beside whatever has taken their folder's place, and never into it.
import server/scenarios { run_command, write_file }
import ./main
import ./people { Rights, anns, delete, rights_of, set_rights, with_files }
import ./scene { files_in, leave_file, output_of, paths_on_drive, reach_holding }

const bobs = Rights { user: 1002, group: 2002, mode: 0o755 }

test "a private file doesn't return into another member's folder of that name" with scenarios {
  with_files(["ann/tax.pdf"], () => {
    set_rights("ann", anns)
    reach_holding()
    delete("ann")
    leave_file("ann/tax2.pdf", "", 0)
    set_rights("ann", bobs)

    outcome = run_command("apply drive")
    expect outcome.exit_code == 0 and outcome.stderr.contains("ann (returned)")
    expect paths_on_drive() == ["ann (returned)/tax.pdf", "ann/tax2.pdf"]
    expect rights_of("ann (returned)") == anns and rights_of("ann") == bobs
  })
}

// A claimed bundle in holding, as an earlier version saved it.
fn claimed_bundle(number: Int, paths: [Str]) -> Text {
  stamp = `"stamp": {"size": 4, "modified": "1577836800000000000"}`
  files = paths.map(path => "\{\"path\": \"{path}\", {stamp}}").join(", ")
  """
    \{"number": {number}, "opened_on": "2020-06-01",
      "terms": \{"idle_days": 90, "notice_days": 14, "holding_days": 30}, "files": [{files}],
      "shares": [\{"recipient": "front_desk", "paths": ["{paths.join(`", "`)}"], "notices": [1],
        "delivery": \{"notice": 1, "day": "2020-06-01"}}],
      "held_on": "2020-06-16", "claimed_on": "2020-06-20"}
    """
}

test "a new clone, a new package and a file in a folder's place are left as they are"
    with scenarios {
  scenarios.run(main.main, autostart: false, () => {
    held: List<List<Str>> = [
      ["Talk.key/Data/a.png", "Talk.key/Index.zip"],
      ["a/x.txt"],
      ["a/y.txt"],
      ["site/.git/HEAD", "site/.git/refs/heads/old", "site/doc/b.txt"],
    ]

    var bundles = List<Text>(), listed = "Return to use:\n"
    for at, paths in held {
      bundles.push(claimed_bundle(at + 1, paths))
      listed.add("  B{at + 1} ({paths.size.with_noun("file", "files")}; the front desk): claimed\n")
      for path in paths {
        write_file("drive/Lost property/B{at + 1}/{path}", "old\n")
        listed.add("    {path}\n")
      }
    }

    for path in ["Talk.key/Index.zip", "a", "site/.git/HEAD", "site/index.html"] {
      write_file("drive/{path}", "newer\n")
    }

    write_file("office/uploads.csv", "path,member,date\n")
    write_file(
      "office/ledger.json",
      "\{\"bundle_count\": 4, \"notice_count\": 1, \"bundles\": [{bundles.join(", ")}]}",
    )

    outcome = run_command("apply drive")
    expect outcome.exit_code == 0 and outcome.stdout == listed
    expect outcome.stderr.contains("site (returned)")
    expect output_of("preview drive --on 2099-01-01") == """
      Go on notice:
        B5 (2 files; the front desk)
          Talk (returned).key/Data/a.png
          Talk (returned).key/Index.zip
        B6 (1 file; the front desk)
          Talk.key/Index.zip
        B7 (1 file; the front desk)
          a
        B8 (2 files; the front desk)
          a (returned)/x.txt
          a (returned)/y.txt
        B9 (3 files; the front desk)
          site (returned)/.git/HEAD
          site (returned)/.git/refs/heads/old
          site (returned)/doc/b.txt
        B10 (2 files; the front desk)
          site/.git/HEAD
          site/index.html

      """
  })
}
