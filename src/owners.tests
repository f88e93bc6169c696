const list = """
  member,path,date,size
  Ann,/plans/a.odt,2026-03-01,12
  bob,./plans/a.odt,2026-01-01,14
   ANN ,plans/a.odt,2026-02-01,15
  bob,"cafe\u{301}, menu",2026-01-05,1
  """

test "every uploader of a path is found once, however it's spelled" {
  uploads = Uploads.parse(list)
  expect uploads.uploaders("plans/a.odt") == ["ann", "bob"]
  expect uploads.uploaders("caf\u{e9}, menu") == ["bob"]
  expect uploads.knows("ann") and not uploads.knows("cy")
}

test "a row says nothing about any other path" {
  expect Uploads.parse(list).uploaders(each("plans", "plans/A.odt", "a.odt", "plans/a.odt/b")) == []
}

test "the latest upload is found in an unsorted list" {
  expect Uploads.parse(list).latest("plans/a.odt") == Date.of(2026, 3, 1)
  expect Uploads.parse(list).latest("other") is none
}

test "a damaged list is refused" {
  text = each("", "path,member\n", "path,member,date\na, ,2026-01-01", "path,member,date\na,b,soon")
  expect Uploads.parse(text) fails csv.RecordError { .. }
}

test "files are divided among their uploaders and the front desk" {
  expect portions([
    Attribution { path: "a", uploaders: ["ann"] },
    Attribution { path: "unlisted", uploaders: [] },
    Attribution { path: "both", uploaders: ["bob", "ann"] },
  ])
    == [
      Portion { recipient: :member("ann"), paths: ["a", "both"] },
      Portion { recipient: :front_desk, paths: ["unlisted"] },
      Portion { recipient: :member("bob"), paths: ["both"] },
    ]
}
