// Matches the files that a scan found with the bundles that the ledger has open.
import ./bundles { Bundle, File, Stamp }
import ./grouping
import ./projects { Projects }

// A file that was found on the drive, or in the holding folder under the bundle `held_in`.
pub data Sighting { file: File, held_in: Int? = none }

// Its numbers are positions among the sightings.
pub type Survey {
  pub readonly sightings: [Sighting],
  positions: Map<(Int?, Text), Int>,
  pub readonly groups: List<List<Int>>,
  pub readonly is_tracked: List<Bool>,    // the file is in an open bundle
  pub readonly has_newcomer: List<Bool>,  // the file's group has one that isn't, or is in another
  untracked_stamps: Set<Stamp> = Set(),
}
  // Each sighting can be looked up by its place, and no place gives a sighting from elsewhere.
  claim every seen in @sightings { @positions.has((seen.held_in, seen.file.path)) }
  claim every place, at in @positions {
    @sightings.get(at) is some(seen) and place == (seen.held_in, seen.file.path)
  }

// The sighting is where that file of the bundle should be, whatever its stamp.
pub spec fn is_at_place_of(seen: Sighting, bundle: Bundle, file: File) -> Bool {
  seen.file.path == file.path
    and (seen.held_in == bundle.number or (seen.held_in is none and bundle.held_on is none))
}

// A file that's on notice may be in holding already, if a run was cut short as it moved them.
pub fn Survey.locate(self, bundle: Bundle, file: File) -> Int? {
  claim if result is some(at) {
    @sightings.get(at) is some(seen) and is_at_place_of(seen, bundle, file)
  } else {
    every seen in @sightings { not is_at_place_of(seen, bundle, file) }
  }

  if @positions.get((bundle.number, file.path)) is some(at) { return at }
  if bundle.held_on is none { @positions.get((none, file.path)) } else { none }
}

pub spec fn is_in_bundle(seen: Sighting, open: [Bundle]) -> Bool {
  any bundle in open {
    any file in bundle.files { is_at_place_of(seen, bundle, file) }
  }
}

pub fn related_groups(sightings: [Sighting], projects: Projects) -> List<List<Int>> {
  candidates = sightings.map(seen => {
    grouping.Candidate { path: seen.file.path, modified: seen.file.stamp.modified.moment() }
  })

  grouping.group(candidates, projects)
}

pub fn Survey.new(open: [Bundle], sightings: [Sighting], projects: Projects) -> Survey {
  from sightings
  claim result.sightings == sightings and result.groups == related_groups(sightings, projects)
  claim every at, seen in sightings {
    result.is_tracked.get(at) == false or is_in_bundle(seen, open)
  }

  var positions = Map<(Int?, Text), Int>()
  for at, seen in sightings { positions[(seen.held_in, seen.file.path)] = at }

  var survey = Survey {
    sightings,
    positions,
    groups: related_groups(sightings, projects),
    is_tracked: List.filled(sightings.size, false),
    has_newcomer: List.filled(sightings.size, false),
  }

  var numbers = List<Int?>.filled(sightings.size, none)
  for bundle in open {
    for file in bundle.files {
      at = survey.locate(bundle, file) else continue
      survey.is_tracked[at] = true
      numbers[at] = bundle.number
    }
  }

  for at, seen in sightings {
    if not survey.is_tracked[at] { survey.untracked_stamps.add(seen.file.stamp) }
  }

  for group in survey.groups {
    has_newcomer = group.any(at => numbers[at] is none or numbers[at] != numbers[group[0]])
    for at in group { survey.has_newcomer[at] = has_newcomer }
  }

  survey
}

// The scan found that file of the bundle neither in holding nor at its own path.
pub spec fn is_missing(bundle: Bundle, file: File, sightings: [Sighting]) -> Bool {
  every seen in sightings {
    seen.file.path != file.path or (seen.held_in is some(number) and number != bundle.number)
  }
}

// A file that's missing from a removal that was cut short may have been rescued instead. It only
// counts as removed if nothing has turned up with its path or its stamp.
pub fn Survey.has_trace_of(self, bundle: Bundle, file: File) -> Bool {
  claim result or is_missing(bundle, file, @sightings)

  @locate(bundle, file) is not none
    or @positions.has((none, file.path))
    or @untracked_stamps.has(file.stamp)
}

// The sighting is that file as it is now: in holding, or else at its own path.
pub spec fn is_now(seen: Sighting, bundle: Bundle, file: File, sightings: [Sighting]) -> Bool {
  seen.file.path == file.path
    and (seen.held_in == bundle.number
      or (seen.held_in is none and every other in sightings {
        other.file.path != file.path or other.held_in != bundle.number
      }))
}

// Returns a bundle's files as they are now, in holding or else in their own places.
pub fn Survey.files_now(self, bundle: Bundle) -> List<File> {
  claim every file in bundle.files {
    is_missing(bundle, file, @sightings) or any seen in @sightings {
      is_now(seen, bundle, file, @sightings) and result.has(seen.file)
    }
  }

  claim every found in result {
    any file in bundle.files {
      any seen in @sightings {
        seen.file == found and is_now(seen, bundle, file, @sightings)
      }
    }
  }

  bundle.files.filter_map(file => {
    at = @locate(bundle, file) else @positions.get((none, file.path))
    @sightings[try at].file
  })
}

// Returns the files in holding that no bundle accounts for.
pub fn Survey.strays(self) -> List<Sighting> {
  claim every at, seen in @sightings {
    if seen.held_in is not none and @is_tracked.get(at) == false { result.has(seen) }
  }

  claim every seen in result { seen.held_in is not none and @sightings.has(seen) }

  var strays = List<Sighting>()
  for at, seen in @sightings {
    if seen.held_in is not none and not @is_tracked[at] { strays.push(seen) }
  }

  strays
}
