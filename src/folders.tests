// A folder that's made again for a returning file is as private as the old one was.
import file_details
import io
import server/scenarios { main_host, write_file }
import ./main
import ./scene { apply_after, leave_file, output_of, paths_on_drive, reach_holding }

data Rights { user: u16, group: u16, mode: Int }

const anns = Rights { user: 1001, group: 2001, mode: 0o700 }

fn set_rights(folder: Str, rights: Rights) {
  main_host().run_function(() => {
    top = io.Folder.open_to_edit("drive")
    file_details.set_metadata(
      top,
      folder,
      mode: rights.mode,
      user: rights.user,
      group: rights.group,
    )
  })
}

fn rights_of(folder: Str) -> Rights? {
  main_host().run_function(() => {
    seen = file_details.metadata_in(io.Folder.open_to_read("drive"), folder) else return none
    Rights { user: u16(seen.user), group: u16(seen.group), mode: seen.mode }
  })
}

fn delete(folder: Str) {
  main_host().run_function(() => io.Folder.open_to_edit("drive").remove_tree(folder))
}

fn with_files(paths: [Str], story: fn()) {
  scenarios.run(main.main, autostart: false, () => {
    for path in paths { leave_file(path, path, 200) }
    write_file("office/uploads.csv", "path,member,date\n")
    story()
  })
}

test "a private folder that was deleted comes back private, and its owner's" with scenarios {
  with_files(["ann/tax.pdf"], () => {
    set_rights("ann", anns)
    reach_holding()
    delete("ann")
    _ = output_of("claim B1")
    _ = apply_after(0)
    expect paths_on_drive() == ["ann/tax.pdf"] and rights_of("ann") == anns
  })
}
