// Helpers for the tests in which it matters who owns a folder.
import file_details
import io
import server/scenarios { main_host, write_file }
import ./main
import ./scene { leave_file }

pub data Rights { user: u16, group: u16, mode: Int }

pub const anns = Rights { user: 1001, group: 2001, mode: 0o700 }

pub fn set_rights(folder: Str, rights: Rights) {
  main_host().run_function(() => {
    top = io.Folder.open_to_edit("drive")
    file_details.set_metadata(
      top,
      folder,
      mode: rights.mode,
      user: rights.user,
      group: rights.group,
    )
    top.sync(folder)  // Otherwise a power cut would undo that.
  })
}

pub fn rights_of(folder: Str) -> Rights? {
  main_host().run_function(() => {
    seen = file_details.metadata_in(io.Folder.open_to_read("drive"), folder) else return none
    Rights { user: u16(seen.user), group: u16(seen.group), mode: seen.mode }
  })
}

pub fn delete(folder: Str) {
  main_host().run_function(() => io.Folder.open_to_edit("drive").remove_tree(folder))
}

pub fn with_files(paths: [Str], story: fn()) {
  scenarios.run(main.main, autostart: false, () => {
    act_as(:root)
    for path in paths { leave_file(path, path, 200) }
    write_file("office/uploads.csv", "path,member,date\n")
    story()
  })
}

pub table Person | user: u16 | group: u16 {
  root           | 0         | 0
  desk           | 500       | 600
  ann            | 1001      | 2001
  bob            | 1002      | 2002
}

// From now on, the disk takes every command to be this person's.
pub fn act_as(person: Person) {
  main_host().edit_disk(disk => {
    disk.user = person.user
    disk.group = person.group
    disk.ignores_modes = person is :root
  })
}
