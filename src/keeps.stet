// Keeps, which spare a folder, a file or a member's files for as long as they're in force.
import json { Json }
import time { Date }
import ./bundles { File }
import ./drive_paths { is_below }
import ./owners { Member, Uploads, path_key }
import ./surveys { Sighting }

// A path is spelled as `path_named` gives it.
pub type Subject = path(Text) | member(Member)
pub Subject is Json

pub type Term = for_good | through(Date)
pub Term is Json

pub type Keeps = Map<Subject, Term>

pub fn path_named(typed: Str) -> Text { path_key(typed).trim_suffix("/") }

pub fn Subject.title(self) -> Text {
  match self {
    :path(path) => path
    :member(name) => "the files of {name}"
  }
}

pub fn Term.title(self) -> Text {
  match self {
    :for_good => "for good"
    :through(last_day) => "through {last_day}"
  }
}

pub spec fn has_ended(term: Term, today: Date) -> Bool {
  term is :through(last_day) and today.day_number() > last_day.day_number()
}

pub fn Term.is_in_force(self, day: Date) -> Bool {
  claim result == not has_ended(self, day)

  match self {
    :for_good => true
    :through(last_day) => day <= last_day
  }
}

pub spec fn is_covered(file: File, subject: Subject, uploads: Uploads) -> Bool {
  match subject {
    :path(kept) => path_key(file.path) == kept or is_below(path_key(file.path), kept)
    :member(name) => uploads.uploaders(file.path).has(name)
  }
}

// None of these keeps covers any of the files, whether or not it has ended.
pub spec fn are_uncovered(files: [File], keeps: Keeps, uploads: Uploads) -> Bool {
  every file in files {
    every subject, _ in keeps { not is_covered(file, subject, uploads) }
  }
}

// What decides whether a keep covers a file. It's worked out once, however many keeps there are.
data Identity { key: Text, uploaders: List<Member> }

fn identify(path: Str, uploads: Uploads) -> Identity {
  Identity { key: path_key(path), uploaders: uploads.uploaders(path) }
}

fn Identity.falls_under(self, subject: Subject) -> Bool {
  match subject {
    :path(kept) => @key == kept or is_below(@key, kept)
    :member(name) => @uploaders.has(name)
  }
}

pub fn Subject.covers(self, path: Str, uploads: Uploads) -> Bool {
  identify(path, uploads).falls_under(self)
}

pub fn has_covered_file(files: [File], keeps: Keeps, uploads: Uploads) -> Bool {
  claim result == not are_uncovered(files, keeps, uploads)

  not keeps.is_empty() and files.any(file => {
    identity = identify(file.path, uploads)
    keeps.any((subject, _) => identity.falls_under(subject))
  })
}

pub data Tally { subject: Subject, term: Term, file_count: Int }

// Counts the files that each keep covers. Paths come first and then members, each in byte order.
pub fn tally(keeps: Keeps, sightings: [Sighting], uploads: Uploads) -> List<Tally> {
  if keeps.is_empty() { return [] }
  identities = sightings.map(seen => identify(seen.file.path, uploads))
  tallies = keeps.map((subject, term) => {
    Tally { subject, term, file_count: identities.count(identity => identity.falls_under(subject)) }
  })

  tallies.sorted_by(kept => (kept.subject is :member(_), kept.subject.title()))
}
