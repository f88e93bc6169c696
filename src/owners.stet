// Finds likely owners in the upload list, and decides who may be shown which filenames.
import csv
import json { Json }
import time { Date }
import unicode

// A member's name, as `unicode.name_key` spells it, so that "Ann" and "ann" are one person.
pub type Member = Text where not it.is_empty(), "can't be blank"

// The front desk stands in for the owner of a file that nobody is known to have uploaded.
pub type Recipient = member(Member) | front_desk
pub Recipient is Json

pub fn member_named(name: Str) -> Member? { Member.of(unicode.name_key(name)) }

pub fn Recipient.title(self) -> Text {
  match self {
    :member(name) => name
    :front_desk => "the front desk"
  }
}

type MemberCell = Text where member_named(it) is not none, "can't be blank"
data Row { path: Text, member: MemberCell, date: Date }
Row is csv.Csv

// Who has uploaded a file, and when that last happened.
data History { members: List<Member>, latest: Date }

pub type Uploads { by_path: Map<Text, History> = Map() }

// An upload list and a disk may spell the same accent differently.
pub fn path_key(path: Str) -> Text { unicode.nfc(path.trim_prefix("./").trim_prefix("/")) }

pub fn Uploads.empty() -> Uploads { Uploads {} }

pub fn Uploads.parse(text: Str) -> Uploads {
  var uploads = Uploads {}
  for row in csv.decode<Row>(text, ',') {
    member = member_named(row.member) else panic("a member's cell isn't blank")
    edit history =
      uploads.by_path.get_or_insert(path_key(row.path), History { members: [], latest: row.date })
    history.members.push_unique(member)
    if row.date > history.latest { history.latest = row.date }
  }

  uploads
}

pub fn Uploads.latest(self, path: Str) -> Date? { @by_path.get(path_key(path))?.latest }

pub fn Uploads.uploaders(self, path: Str) -> List<Member> {
  history = @by_path.get(path_key(path)) else return []
  history.members
}

pub fn Uploads.knows(self, member: Member) -> Bool {
  @by_path.any((_, history) => history.members.has(member))
}

// A file, and the members who uploaded it.
pub data Attribution { path: Text, uploaders: List<Member> }

// The files of a bundle that one recipient is told about by name.
pub data Portion { recipient: Recipient, paths: List<Text> }

pub spec fn belongs_to(file: Attribution, recipient: Recipient) -> Bool {
  match recipient {
    :member(name) => file.uploaders.has(name)
    :front_desk => file.uploaders.is_empty()
  }
}

// Divides a bundle's files among those who have to be told about them.
pub fn portions(files: [Attribution]) -> List<Portion> {
  // Nobody is shown a name unless the file is theirs.
  claim every portion in result {
    every path in portion.paths {
      any file in files { file.path == path and belongs_to(file, portion.recipient) }
    }
  }

  // Everyone is shown all of their files, and every file is shown to somebody.
  claim every file in files { is_announced(file, result) }

  var found = List<Portion>()
  for at, file in files {
    invariant every done in files[..at] { is_announced(done, found) }

    if file.uploaders.is_empty() { add_path(edit found, :front_desk, file.path) }
    for i, name in file.uploaders {
      invariant every done in files[..at] { is_announced(done, found) }
      invariant if file.uploaders.is_empty() { shows(found, :front_desk, file.path) }
      invariant every told in file.uploaders[..i] { shows(found, :member(told), file.path) }

      add_path(edit found, :member(name), file.path)
    }
  }

  found
}

spec fn is_announced(file: Attribution, found: [Portion]) -> Bool {
  if file.uploaders.is_empty() {
    shows(found, :front_desk, file.path)
  } else {
    every name in file.uploaders { shows(found, :member(name), file.path) }
  }
}

spec fn shows(found: [Portion], recipient: Recipient, path: Str) -> Bool {
  any portion in found { portion.recipient == recipient and portion.paths.has(path) }
}

fn add_path(edit found: List<Portion>, recipient: Recipient, path: Text) {
  if found.find_where(portion => portion.recipient == recipient) is some(at) {
    found[at].paths.push(path)
  } else {
    found.push(Portion { recipient, paths: [path] })
  }
}
