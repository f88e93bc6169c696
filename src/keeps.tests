import ./samples { day, stamp_on }

fn is_covered_by(subject: Subject, path: Str, rows: Str = "") -> Bool {
  uploads = Uploads.parse("path,member,date\n{rows}") catch _ { panic("the rows are valid") }
  keeps: Keeps = Map.of_pairs([(subject, Term.for_good)])
  has_covered_file([File { path, stamp: stamp_on(0) }], keeps, uploads)
}

expect path_named(each("a/b", "a/b/", "/a/b", "./a/b/")) == "a/b"

test "a path covers that file, or all that's below that folder" {
  expect is_covered_by(:path("House"), each("House", "House/a", "House/b/c"))
  expect not is_covered_by(:path("House"), each("Housework/a", "House.txt", "house/a", "a/House/b"))
}

test "a path covers a file however their accents are spelled" {
  spellings = ["caf\u{e9}", "cafe\u{301}"]
  expect is_covered_by(:path(path_named(spellings[each(0, 1)])), "{spellings[each(0, 1)]}/menu")
}

test "a member's keep covers just the paths that they uploaded" {
  rows = "a,Ann,{day(0)}\nboth,Bob,{day(0)}\nboth,ANN,{day(0)}\nb,Bob,{day(0)}\n"
  expect is_covered_by(:member("ann"), each("a", "both"), rows)
  expect not is_covered_by(:member("ann"), each("b", "ann", "ann/c", "a/c"), rows)
}

test "a keep is in force through its last day" {
  expect Term.through(day(5)).is_in_force(day(each(0, 5)))
  expect not Term.through(day(5)).is_in_force(day(6))
  expect Term.for_good.is_in_force(day(1_000_000))
}

test "paths are listed before members, and each in byte order" {
  subjects: List<Subject> = [
    :member("bob"),
    :path("z"),
    :path("a/b"),
    :member("ann"),
    :path("a b"),
    :path("Z"),
  ]
  keeps: Keeps = Map.of(subjects, subject => (subject, Term.for_good))
  expect tally(keeps, [], Uploads.empty()).map(kept => kept.subject.title())
    == ["Z", "a b", "a/b", "z", "the files of ann", "the files of bob"]
}
