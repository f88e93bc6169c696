// The names under which things come back when their own have been taken.
import system
import unicode
import ./projects { package_ending }

const max_name_bytes = 255

// A byte that isn't UTF-8 takes more room in a Text than it does on the disk.
fn is_too_long(name: Str) -> Bool { system.raw_name_bytes(name).size > max_name_bytes }

// Puts the mark between the two parts of a name. If that doesn't fit, the first is shortened, and
// then the second.
fn marked(take base: Text, take ending: Text, attempt: Int) -> Text {
  mark = if attempt == 1 { " (returned)" } else { " (returned {attempt})" }
  while is_too_long("{base}{mark}{ending}") {
    _ = if base.char_count() > 1 { base.pop() } else { ending.pop() }
  }

  "{base}{mark}{ending}"
}

pub fn spare_file_name(name: Str, attempt: Int) -> Text {
  (base, after_dot) = name.cut_last('.')
  extension = after_dot?.char_list() else []
  has_extension = not base.is_empty()
    and extension.any(c => unicode.is_letter(c))
    and not extension.any(c => c.is_space())
  if has_extension { marked(base, name[base.size..], attempt) } else { marked(name, "", attempt) }
}

// A package has to keep its ending, or it would no longer be one.
pub fn spare_folder_name(name: Str, attempt: Int) -> Text {
  if package_ending(name) is some(ending) and ending != name {
    marked(name.trim_suffix(ending), ending, attempt)
  } else {
    marked(name, "", attempt)
  }
}
