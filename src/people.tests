// Helpers for the tests in which it matters who owns a folder.
import file_details
import io
import server/scenarios { main_host }

pub data Rights { user: u16, group: u16, mode: Int }

pub const anns = Rights { user: 1001, group: 2001, mode: 0o700 }
pub const bobs = Rights { user: 1002, group: 2002, mode: 0o755 }
pub const teams = Rights { user: 1001, group: 2002, mode: 0o2750 }  // Ann's, with Bob's group

pub fn set_rights(folder: Str, rights: Rights) {
  main_host().run_function(() => {
    top = io.Folder.open_to_edit("drive")
    file_details.set_metadata(
      top,
      folder,
      mode: rights.mode,
      user: rights.user,
      group: rights.group,
    )
    top.sync(folder)  // Otherwise a power cut would undo that.
  })
}

// Gives a folder on the drive to a user. "" is the drive's top folder.
pub fn give_to(user: u16, folder: Str) {
  main_host().run_function(() => {
    file_details.set_metadata(io.Folder.open_to_edit("drive"), folder, user: user)
  })
}

pub fn rights_of(folder: Str) -> Rights? {
  main_host().run_function(() => {
    seen = file_details.metadata_in(io.Folder.open_to_read("drive"), folder) else return none
    Rights { user: u16(seen.user), group: u16(seen.group), mode: seen.mode }
  })
}

pub table Person | user: u16 | group: u16 {
  root           | 0         | 0
  desk           | 500       | 600
  ann            | 1001      | 2001
  bob            | 1002      | 2002
}

// From now on, the disk takes every command to be this person's.
pub fn act_as(person: Person) {
  main_host().edit_disk(disk => {
    disk.user = person.user
    disk.group = person.group
    disk.ignores_modes = person is :root
  })
}
