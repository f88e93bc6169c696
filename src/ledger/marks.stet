// Claims and keeps mark a bundle, so that the next review returns it to use.
part of ledger

pub spec fn is_named(bundle: Bundle, name: Str) -> Bool {
  bundle.label().equals_no_case_ascii(name)
    or any file in bundle.files { owners.path_key(file.path) == owners.path_key(name) }
}

// Claims the bundles that have `name` as their label or as a file's path, and returns their labels.
pub fn Ledger.record_claim(edit self, name: Str, today: Date) -> List<Text> {
  claim identical(self, Ledger { ..old self, bundles: @bundles })
  claim @bundles.size == old @bundles.size
  claim every at, bundle in old @bundles {
    @bundles[at]
      == if is_named(bundle, name) { Bundle { ..bundle, claimed_on: today } } else { bundle }
  }

  path = owners.path_key(name)
  var claimed = List<Text>()
  for edit bundle in @bundles {
    is_labeled = bundle.label().equals_no_case_ascii(name)
    if is_labeled or bundle.files.any(file => owners.path_key(file.path) == path) {
      bundle.claimed_on = today
      claimed.push(bundle.label())
    }
  }

  claimed
}

// Marks the bundles that have a covered file, so that they return even if the keep is gone by then.
pub fn Ledger.mark_kept_bundles(edit self, uploads: Uploads) {
  claim identical(self, Ledger { ..old self, bundles: @bundles })
  claim @bundles.size == old @bundles.size
  claim every at, bundle in old @bundles {
    @bundles[at] == Bundle {
      ..bundle,
      is_kept: bundle.is_kept or not are_uncovered(bundle.files, @keeps, uploads),
    }
  }

  for edit bundle in @bundles {
    if has_covered_file(bundle.files, @keeps, uploads) { bundle.is_kept = true }
  }
}
