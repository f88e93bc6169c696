// The commands that record what the front desk has heard. Each returns its reply.
import io
import time { Date }
import ./absences { Absence }
import ./bundles { are_divided }
import ./changes { adds_only_delivery, has_true_dates, is_possible_day }
import ./drive
import ./keeps { Subject, Term, is_covered }
import ./ledger { Ledger, is_named, is_waited_for }
import ./office { Refusal }
import ./owners { Member, Uploads }
import ./review

fn record<E>(office_path: Path, change: fn(edit Ledger, Date) -> Text fails E) -> Text {
  _lock = io.lock("{office_path}/")
  today = office.today()
  var ledger = office.load_ledger(office_path, today)
  reply = change(edit ledger, today)
  office.save(office_path, edit ledger, today)
  reply
}

fn notice_number(ledger: Ledger, label: Str) -> Int {
  if label.upper_ascii().strip_prefix("N")?.to_int() is some(number)
      and 1 <= number <= ledger.notice_count {
    return number
  }

  fail Refusal { message: "there's no notice {label}" }
}

fn check_delivery_day(ledger: Ledger, number: Int, day: Date, today: Date) {
  claim succeeds == is_possible_day(ledger, number, day, today)

  if day > today { fail Refusal { message: "{day} is after today" } }

  // A clock that started before its notice existed would cut somebody's periods short. Today is
  // always possible, even if a clock that ran ahead dated the notice later.
  if day < today and ledger.earliest_delivery(number) is some(earliest) and day < earliest {
    fail Refusal {
      message: "N{number} can't have been delivered on {day}, "
        + "since it wasn't written before {earliest}",
    }
  }
}

pub fn delivered(office_path: Path, label: Str, on: Date?) -> Text {
  // A delivery is only confirmed once it's saved, with the day that was given or else today.
  claim if succeeds { office.save returned _ }
  claim before office.save(_, saved, today) {
    last office.load_ledger returned loaded
      and last notice_number returned number
      and adds_only_delivery(loaded, saved, number, on else today)
  }

  // Whatever day is typed, no clock that was running changes, and none starts in the future or on
  // a past day when its bundle wasn't on notice yet.
  claim before office.save(_, saved, today) {
    last office.load_ledger returned loaded and every at, bundle in loaded.bundles {
      every i, share in bundle.shares {
        delivery = saved.bundles.get(at)?.shares.get(i)?.delivery
        delivery == share.delivery
          or (share.delivery is none
            and delivery is some(started)
            and (started.day == today or bundle.opened_on <= started.day < today))
      }
    }
  }

  // A clock only starts on a past day if the notice is known to have been written by then.
  claim before office.save(_, _, today) {
    last office.load_ledger returned loaded
      and last notice_number returned number
      and if on is some(day) and day != today and is_waited_for(number, loaded.bundles) {
        loaded.notice_written_on.get(number) is some(written_on) and written_on <= day
      }
  }

  record(office_path, (edit ledger, today) => {
    number = notice_number(ledger, label)
    if on is some(day) { check_delivery_day(ledger, number, day, today) }
    started = ledger.record_delivery(number, on else today)
    if started == 0 { return "No bundle was waiting for N{number}." }
    news: Text = if on is some(day) { "was delivered on {day}" } else { "is delivered" }
    "N{number} {news}, which starts the clock for {started.with_noun("bundle", "bundles")}."
  })
}

pub fn bounced(office_path: Path, label: Str) -> Text {
  // A bounce is only confirmed once it's saved, and then no clock runs from that notice.
  claim if succeeds { office.save returned _ }
  claim before office.save(_, saved, _) {
    last notice_number returned number and every bundle in saved.bundles {
      every share in bundle.shares { share.delivery?.notice != number }
    }
  }

  // The new notices follow today's upload list, if that can be read.
  claim before office.save(_, saved, _) {
    office.load_uploads called
      and every office.load_uploads returned uploads { are_divided(saved.bundles, uploads) }
  }

  record(office_path, (edit ledger, today) => {
    spec loaded = ledger
    number = notice_number(ledger, label)
    stopped = ledger.record_bounce(number)
    prove has_true_dates(loaded, ledger, today)

    reply = if stopped == 0 {
      "No bundle relied on N{number}."
    } else {
      "N{number} didn't arrive, so the outbox has a new notice for "
        + "{stopped.with_noun("bundle", "bundles")}."
    }

    // A wrong name may be why it bounced. But a damaged list mustn't keep a clock from stopping.
    uploads = office.load_uploads(office_path) catch _ {
      return "{reply} The upload list can't be read, so mend it and apply before sending anything."
    }

    review.divide_again(edit ledger, uploads)
    ledger.mark_kept_bundles(uploads)
    reply
  })
}

const removal_caveat = " Its removal had begun, so some of it may be gone."

pub fn claim_bundle(office_path: Path, name: Str) -> Text {
  // A claim is only confirmed once it's saved.
  claim if succeeds { office.save returned _ }
  claim before office.save(_, saved, _) {
    every bundle in saved.bundles { bundle.claimed_on is not none or not is_named(bundle, name) }
  }

  record(office_path, (edit ledger, today) => {
    labels = ledger.record_claim(name, today)
    if labels.is_empty() {
      fail Refusal { message: "{name} isn't on notice or in holding" }
    }

    is_partial =
      ledger.bundles.any(bundle => bundle.is_being_removed and labels.has(bundle.label()))
    caveat = if is_partial { removal_caveat } else { "" }
    "{labels.join(" and ")} is claimed, and returns to use at the next apply.{caveat}"
  })
}

fn member_named(name: Str) -> Member {
  owners.member_named(name) else fail Refusal { message: "a member's name can't be blank" }
}

pub fn away(office_path: Path, name: Str, from: Date, until: Date) -> Text {
  // An absence is only confirmed once it's saved.
  claim if succeeds { office.save returned _ }
  claim before office.save(_, saved, _) {
    owners.member_named(name) is some(who) and any absence in saved.absences.of(:member(who)) {
      absence.from == from and absence.until == until
    }
  }

  member = member_named(name)
  if until < from {
    fail Refusal { message: "the absence ends before it starts" }
  }

  record(office_path, (edit ledger, _) => {
    // A misspelled name would protect nobody, but the member may also just be new.
    is_known = office.load_uploads(office_path).knows(member)
    ledger.absences.add(member, Absence { from, until })
    caveat = if is_known { "" } else { " Check the name, since the upload list doesn't have it." }
    "{member} is away from {from} through {until}.{caveat}"
  })
}

pub fn back(office_path: Path, name: Str) -> Text {
  member = member_named(name)
  record(office_path, (edit ledger, today) => {
    if not ledger.absences.of(:member(member)).any(absence => absence.until > today) {
      fail Refusal { message: "{member} has announced no absence after today" }
    }

    ledger.absences.end(member, today)
    "{member} is no longer away on any day after today."
  })
}

// Each bundle with a file that the subject covers will return to use, whatever becomes of its keep.
spec fn are_marked(ledger: Ledger, subject: Subject, uploads: Uploads) -> Bool {
  every bundle in ledger.bundles {
    bundle.is_kept or every file in bundle.files { not is_covered(file, subject, uploads) }
  }
}

// The subject's keep has this term, or is gone if that's none, and every other is as it was loaded.
spec fn sets_only(saved: Ledger, subject: Subject, term: Term?) -> Bool {
  last office.load_ledger returned loaded and every other: Subject {
    saved.keeps.get(other) == if other == subject { term } else { loaded.keeps.get(other) }
  }
}

fn term_until(until: Date?) -> Term {
  claim if until is some(last_day) { result == :through(last_day) } else { result is :for_good }

  if until is some(last_day) { :through(last_day) } else { :for_good }
}

pub fn record_keep(
  edit ledger: Ledger,
  subject: Subject,
  until: Date?,
  uploads: Uploads,
  today: Date,
) -> Text {
  term = term_until(until)
  if until is some(last_day) and last_day < today {
    fail Refusal { message: "{last_day} has passed" }
  }

  ledger.keeps[subject] = term
  ledger.mark_kept_bundles(uploads)

  is_partial = ledger.bundles.any(bundle => {
    bundle.is_being_removed and bundle.files.any(file => subject.covers(file.path, uploads))
  })

  "Kept {subject.title()} {term.title()}.{if is_partial { removal_caveat } else { "" }}"
}

fn keepable_path(typed: Str) -> Text {
  path = keeps.path_named(typed)
  if path.is_empty() or path == "." {
    fail Refusal { message: "the top of the drive can't be kept" }
  }

  if path.split('/').any(name => name == "..") {
    fail Refusal { message: "{typed} can't be kept, since it goes through .." }
  }

  if drive.is_in_holding(path) {
    fail Refusal { message: "{typed} can't be kept. Name a held file by its own path" }
  }

  path
}

// Whether the path is on the drive, or is a held file's own path or a folder above that.
fn is_known_path(path: Str, ledger: Ledger, folder: io.Folder) -> Bool {
  subject = Subject.path(path)
  no_uploads = Uploads.empty()
  is_held = ledger.bundles.any(bundle => {
    bundle.held_on is not none and bundle.files.any(file => subject.covers(file.path, no_uploads))
  })

  // The ledger may not have all that's in holding, if it was lost or a run was cut short.
  is_held
    or drive.has_file_or_folder(folder, path)
    or drive.held_files(folder).any(((_, own_path)) => subject.covers(own_path, no_uploads))
}

pub fn keep(office_path: Path, drive_path: Path, typed: Str, until: Date?) -> Text {
  // A keep is only confirmed once it's saved, with a mark on each bundle that it covers.
  claim if succeeds { office.save returned _ }
  claim before office.save(_, saved, _) {
    sets_only(saved, :path(keeps.path_named(typed)), term_until(until))
      and every uploads: Uploads { are_marked(saved, :path(keeps.path_named(typed)), uploads) }
  }

  path = keepable_path(typed)
  record(office_path, (edit ledger, today) => {
    folder = io.Folder.open_to_read(drive_path)
    office.adopt_drive(edit ledger, drive_path, office_path)
    is_known = is_known_path(path, ledger, folder) catch e {
      fail Refusal { message: "couldn't look for {typed}: {e.unquoted()}" }
    }

    if not is_known {
      fail Refusal { message: "there's no file or folder {typed} on the drive" }
    }

    // The upload list has no say in what a path covers, so a damaged one mustn't get in the way.
    record_keep(edit ledger, :path(path), until, Uploads.empty(), today)
  })
}

pub fn keep_member(office_path: Path, name: Str, until: Date?) -> Text {
  claim if succeeds { office.save returned _ }
  claim before office.save(_, saved, _) {
    owners.member_named(name) is some(who)
      and sets_only(saved, :member(who), term_until(until))
      and last office.load_uploads returned uploads
      and are_marked(saved, :member(who), uploads)
  }

  member = member_named(name)
  record(office_path, (edit ledger, today) => {
    uploads = office.load_uploads(office_path)
    if not uploads.knows(member) {
      fail Refusal { message: "the upload list doesn't have {name}" }
    }

    record_keep(edit ledger, :member(member), until, uploads, today)
  })
}

pub fn record_release(edit ledger: Ledger, subject: Subject, today: Date) -> Text {
  if not (ledger.keeps.get(subject) is some(term) and term.is_in_force(today)) {
    fail Refusal { message: "can't release {subject.title()}, with no keep of its own in force" }
  }

  _ = ledger.keeps.swap_remove(subject)
  "Released {subject.title()}."
}

pub fn release(office_path: Path, typed: Str) -> Text {
  claim before office.save(_, saved, _) { sets_only(saved, :path(keeps.path_named(typed)), none) }

  path = keepable_path(typed)
  record(office_path, (edit ledger, today) => record_release(edit ledger, :path(path), today))
}

pub fn release_member(office_path: Path, name: Str) -> Text {
  claim before office.save(_, saved, _) {
    owners.member_named(name) is some(who)
      and sets_only(saved, :member(who), none)
      and last office.load_uploads returned uploads
      and are_marked(saved, :member(who), uploads)
  }

  member = member_named(name)
  record(office_path, (edit ledger, today) => {
    // The list may have given the member more files since it was last read.
    ledger.mark_kept_bundles(office.load_uploads(office_path))
    record_release(edit ledger, :member(member), today)
  })
}
