// Who may use a folder, and how open one can be that's made in its place.

pub type Id = Int where 0 <= it < 0xffff_ffff
pub type Mode = Int where 0 <= it <= 0o7777

// An access control list may give anybody but the owner anything from no rights up to those that
// the mode shows for the group or for others.
pub data Access { user: Id, group: Id, mode: Mode, has_acl: Bool = false }

pub const private_mode = 0o700
const set_group_bit = 0o2000
const sticky_bit = 0o1000

// What somebody may do in the folder, as the three bits of read, write and enter.
spec fn rights(access: Access, user: Id, is_in_group: Bool) -> Int {
  if user == access.user { return (access.mode >> 6) & 7 }
  if is_in_group { (access.mode >> 3) & 7 } else { access.mode & 7 }
}

spec fn least_rights(access: Access, user: Id, is_in_group: Bool) -> Int {
  if access.has_acl and user != access.user { 0 } else { rights(access, user, is_in_group) }
}

spec fn most_rights(access: Access, user: Id, is_in_group: Bool) -> Int {
  if not access.has_acl { return rights(access, user, is_in_group) }
  rights(access, user, true) | rights(access, user, false)
}

// Somebody who's in the old group or not, and in the new one or not.
data Person { user: Id, is_in_old_group: Bool, is_in_new_group: Bool }

// The person gains no right, unless they're the new owner, or can't exist.
spec fn gains_nothing(person: Person, earlier: Access, later: Access) -> Bool {
  had = least_rights(earlier, person.user, person.is_in_old_group)
  (most_rights(later, person.user, person.is_in_new_group) & ~had) == 0
    or (person.user == later.user and person.user != earlier.user)
    or (later.group == earlier.group and person.is_in_old_group != person.is_in_new_group)
}

spec fn can_be_exact(earlier: Access, made: Access) -> Bool {
  made.user == earlier.user
    and made.group == earlier.group
    and not made.has_acl
    and not earlier.has_acl
}

spec fn is_within(mode: Mode, widest: Mode) -> Bool { (mode & ~widest & 0o777) == 0 }

// Returns the widest mode for a folder that's made in place of `earlier`, and has the owner and
// group of `made`.
fn widest_mode(earlier: Access, made: Access) -> Mode {
  claim every mode: Mode, person: Person {
    if is_within(mode, result) { gains_nothing(person, earlier, Access { ..made, mode }) }
  } by bits

  claim if can_be_exact(earlier, made) { result == earlier.mode }

  var mode = earlier.mode
  if made.user != earlier.user {
    // The old owner now counts as one of the group, or as anybody else.
    owners = (mode >> 6) & 7
    mode = (mode & (set_group_bit | sticky_bit | (owners << 3) | owners)) | private_mode
  }

  if made.group != earlier.group or made.has_acl or earlier.has_acl {
    // Anybody may now get the group's rights or the others', whichever they had.
    everyones = if earlier.has_acl { 0 } else { (mode >> 3) & mode & 7 }
    mode = (mode & ~0o077) | (everyones << 3) | everyones
  }

  if made.group == earlier.group { mode } else { mode & ~set_group_bit }
}

// The same, for files that knew the folder at different times. With no `earlier`, it's private.
pub fn mode_in_place_of(earlier: [Access], made: Access) -> Mode {
  claim every known in earlier {
    every person: Person {
      gains_nothing(person, known, Access { ..made, mode: result })
    }
  }

  claim if earlier is [known] and can_be_exact(known, made) { result == known.mode }
  claim if earlier.is_empty() { result == 0o700 }

  if earlier.is_empty() { return private_mode }
  var mode: Mode = 0o7777
  for at, known in earlier {
    invariant every done in earlier[..at] { is_within(mode, widest_mode(done, made)) }

    mode &= widest_mode(known, made)
  }

  // This is the one bit that takes a right away.
  if earlier.any(known => (known.mode & sticky_bit) != 0) { mode | sticky_bit } else { mode }
}
