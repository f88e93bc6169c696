// Announced absences, and the counting of days that leaves them out.
import json { Json }
import time { Date }
import ./owners { Member, Recipient }

// Both days are part of the absence.
pub data Absence { from: Date, until: Date } where from <= until, "it ends before it starts"

pub data Absences { by_member: Map<Member, List<Absence>> = Map() }
pub Absences is Json

pub fn Absences.add(edit self, member: Member, absence: Absence) {
  claim @of(:member(member)).has(absence)
  claim every recipient: Recipient {
    every known in (old self).of(recipient) { @of(recipient).has(known) }
  }

  @by_member.get_or_insert(member, []).push_unique(absence)
}

// Withdraws a member's announced days after today. Those that have passed still don't count.
pub fn Absences.end(edit self, member: Member, today: Date) {
  claim every recipient: Recipient, day: Int {
    is_present(@of(recipient), day)
      == (is_present((old self).of(recipient), day)
        or (recipient == :member(member) and day > today.day_number()))
  }

  edit announced = @by_member.get(member) else return
  announced = announced.filter(absence => absence.from <= today).map(absence => {
    if absence.until > today { Absence { from: absence.from, until: today } } else { absence }
  })
}

pub fn Absences.of(self, recipient: Recipient) -> [Absence] {
  claim if recipient is :member(name) and @by_member.get(name) is some(announced) {
    result == announced
  } else {
    result.is_empty()
  }

  :member(name) = recipient else return []
  announced = @by_member.get(name) else return []
  announced
}

pub spec fn is_present(absences: [Absence], day: Int) -> Bool {
  every absence in absences {
    day < absence.from.day_number() or day > absence.until.day_number()
  }
}

// The whole days after `start` and before `today` on which somebody wasn't away.
pub spec fn days_present(absences: [Absence], start: Date, today: Date) -> Int {
  range_list(start.day_number() + 1, today.day_number()).count(day => is_present(absences, day))
}

pub fn is_away(absences: [Absence], day: Int) -> Bool {
  claim result == not is_present(absences, day)

  absences.any(absence => absence.from.day_number() <= day <= absence.until.day_number())
}

// Returns how much is left of a period that began on `start`. Neither that day nor today counts,
// so a period is never cut short by the hour at which something happened.
pub fn days_left(period: Size, absences: [Absence], start: Date, today: Date) -> Size {
  claim result == max(period - days_present(absences, start, today), 0)

  var left = period
  for day in start.day_number() + 1..today.day_number() {
    if left == 0 { return 0 }
    if not is_away(absences, day) { left -= 1 }
  }

  left
}
