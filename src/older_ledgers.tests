// Ledgers as earlier versions wrote them, oldest first. They have to go on opening, so don't bring
// them up to date when the format changes.
import server/scenarios { read_file, write_file }
import ./scene { date_in }

// A return is recorded by its path alone.
pub const ledger_without_stamps = `{"drive": null, "latest_day": null, "bundle_count": 1, `
  + `"notice_count": 1, "bundles": [], "absences": {"by_member": {}}, `
  + `"returned_on": {"a/x.txt": "2099-01-01"}}`

// B1 is in holding, with a file of Ann's and one of Bob's.
pub const ledger_from_before_keeps = """
  \{"drive": null, "latest_day": null, "bundle_count": 1, "notice_count": 2, "bundles": [\{
    "number": 1, "opened_on": "2020-06-01",
    "terms": \{"idle_days": 90, "notice_days": 14, "holding_days": 30},
    "files": [
      \{"path": "a/x v2.txt", "stamp": \{"size": 8, "modified": "1577836800000000000"}},
      \{"path": "a/x.txt", "stamp": \{"size": 4, "modified": "1577836800000000000"}}],
    "shares": [
      \{"recipient": \{"member": "bob"}, "paths": ["a/x v2.txt"], "notices": [1],
        "delivery": \{"notice": 1, "day": "2020-06-01"}},
      \{"recipient": \{"member": "ann"}, "paths": ["a/x.txt"], "notices": [2],
        "delivery": \{"notice": 2, "day": "2020-06-01"}}],
    "held_on": "2020-06-16", "is_being_removed": false}],
  "absences": \{"by_member": \{}}, "returned_on": \{}, "stamp_returned_on": [], "held_folders": []}
  """

// N1 and N2 are still to be delivered, and have no days.
pub const ledger_from_before_days = """
  \{"drive": null, "latest_day": "2020-06-01", "bundle_count": 2, "notice_count": 2, "bundles": [
    \{"number": 1, "opened_on": "2020-06-01",
      "terms": \{"idle_days": 90, "notice_days": 14, "holding_days": 30},
      "files": [
        \{"path": "a/x v2.txt", "stamp": \{"size": 8, "modified": "1577836800000000000"}},
        \{"path": "a/x.txt", "stamp": \{"size": 4, "modified": "1577836800000000000"}}],
      "shares": [
        \{"recipient": \{"member": "bob"}, "paths": ["a/x v2.txt"], "notices": [1],
          "delivery": null},
        \{"recipient": \{"member": "ann"}, "paths": ["a/x.txt"], "notices": [2], "delivery": null}],
      "held_on": null, "claimed_on": null, "is_kept": false, "is_being_removed": false},
    \{"number": 2, "opened_on": "2020-06-01",
      "terms": \{"idle_days": 90, "notice_days": 14, "holding_days": 30},
      "files": [\{"path": "b/tax.pdf", "stamp": \{"size": 3, "modified": "1577836800000000000"}}],
      "shares": [
        \{"recipient": \{"member": "ann"}, "paths": ["b/tax.pdf"], "notices": [2],
          "delivery": null}],
      "held_on": null, "claimed_on": null, "is_kept": false, "is_being_removed": false}],
  "absences": \{"by_member": \{}}, "returned_on": \{}, "stamp_returned_on": [], "held_folders": [],
  "keeps": []}
  """

// Bob turned out to own B1 after it entered holding, and his N2 has no day.
pub const ledger_with_new_owner = """
  \{"drive": null, "latest_day": "2020-08-15", "bundle_count": 1, "notice_count": 2, "bundles": [
    \{"number": 1, "opened_on": "2020-06-01",
      "terms": \{"idle_days": 90, "notice_days": 14, "holding_days": 30},
      "files": [\{"path": "a/x.txt", "stamp": \{"size": 4, "modified": "1577836800000000000"}}],
      "shares": [
        \{"recipient": \{"member": "bob"}, "paths": ["a/x.txt"], "notices": [2], "delivery": null}],
      "held_on": "2020-06-16", "claimed_on": null, "is_kept": false, "is_being_removed": false}],
  "absences": \{"by_member": \{}}, "returned_on": \{}, "stamp_returned_on": [], "held_folders": [],
  "keeps": []}
  """

fn claimed_bundle(number: Int, paths: [Str]) -> Text {
  stamp = `"stamp": {"size": 4, "modified": "1577836800000000000"}`
  files = paths.map(path => "\{\"path\": \"{path}\", {stamp}}").join(", ")
  """
    \{"number": {number}, "opened_on": "2020-06-01",
      "terms": \{"idle_days": 90, "notice_days": 14, "holding_days": 30}, "files": [{files}],
      "shares": [\{"recipient": "front_desk", "paths": ["{paths.join(`", "`)}"], "notices": [1],
        "delivery": \{"notice": 1, "day": "2020-06-01"}}],
      "held_on": "2020-06-16", "claimed_on": "2020-06-20"}
    """
}

// Each list of paths is a bundle that's in holding and claimed, with no record of its folders.
pub fn ledger_of_claimed_bundles(held: [List<Str>]) -> Text {
  bundles = List.filled_by(held.size, at => claimed_bundle(at + 1, held[at]))
  "\{\"bundle_count\": {held.size}, \"notice_count\": 1, \"bundles\": [{bundles.join(", ")}]}"
}

// A checkout is in holding, with no record that it's a project.
pub const ledger_with_held_checkout = """
  \{"bundle_count": 1, "notice_count": 1, "bundles": [\{"number": 1, "opened_on": "2020-06-01",
    "terms": \{"idle_days": 90, "notice_days": 14, "holding_days": 30},
    "files": [
      \{"path": "site/.git/HEAD", "stamp": \{"size": 4, "modified": "1577836800000000000"}},
      \{"path": "site/README", "stamp": \{"size": 4, "modified": "1577836800000000000"}}],
    "shares": [
      \{"recipient": "front_desk", "paths": ["site/.git/HEAD", "site/README"], "notices": [1],
        "delivery": \{"notice": 1, "day": "2020-06-01"}}],
    "held_on": "2020-06-16"}]}
  """

// The rest of these turn the ledger that a test has saved into an older one.

fn saved_ledger() -> Text { read_file("office/ledger.json") else panic("it was saved") }

// Each version has added its fields at the end, so this leaves those of the one before `field`.
fn forget_fields_from(field: Str) {
  ledger = saved_ledger()
  (older, some(_)) = ledger.cut_text(",\n  \"{field}\"") else panic("the ledger has that field")
  write_file("office/ledger.json", "{older}}")
}

pub fn forget_held_folders() { forget_fields_from("held_folders") }

pub fn forget_when_notices_were_written() { forget_fields_from("notice_written_on") }

pub fn replace_in_ledger(from: Str, to: Str) {
  write_file("office/ledger.json", saved_ledger().replace(from, to))
}

// The ledger then has only its bundles' dates to go by.
pub fn forget_when_it_was_saved() {
  replace_in_ledger("\"latest_day\": \"{date_in(0)}\"", `"latest_day": null`)
}
