// Writes each recipient's notice.
import printf
import unicode
import ./bundles { Bundle, Policy, Share, are_notices_issued, is_latest_notice }
import ./owners { Recipient }

// A bundle as one recipient may see it. The files that aren't theirs are only counted.
data Item { label: Text, paths: List<Text>, other_files: Int, terms: Policy, is_held: Bool }

// A notice's text is made from this alone, so it can't name a file that isn't here.
pub type Notice { pub readonly number: Int, pub readonly recipient: Recipient, items: List<Item> }

// Every name in the notice comes from its addressee's own share of a bundle.
pub spec fn Notice.is_private(self, bundles: [Bundle]) -> Bool {
  every item in @items {
    any bundle in bundles {
      any share in bundle.shares { share.recipient == @recipient and share.paths == item.paths }
    }
  }
}

spec fn describes(item: Item, bundle: Bundle, share: Share) -> Bool {
  item.label == bundle.label() and item.paths == share.paths and item.terms == bundle.terms
}

// Each share that's still to be delivered is in a notice to its recipient, with all of its files.
// That notice has the number whose delivery the share is waiting for.
pub spec fn tell_everyone(notices: [Notice], bundles: [Bundle]) -> Bool {
  every bundle in bundles {
    every share in bundle.shares {
      share.delivery is not none or any notice in notices {
        notice.recipient == share.recipient
          and share.notices.last() == notice.number
          and any item in notice.items { describes(item, bundle, share) }
      }
    }
  }
}

fn items_for(recipient: Recipient, bundles: [Bundle]) -> List<Item> {
  // Every name comes from this recipient's own share of a bundle.
  claim every item in result {
    any bundle in bundles {
      any share in bundle.shares { share.recipient == recipient and share.paths == item.paths }
    }
  }

  claim every bundle in bundles {
    every share in bundle.shares {
      share.recipient != recipient
        or share.delivery is not none
        or any item in result { describes(item, bundle, share) }
    }
  }

  var items = List<Item>()
  for bundle in bundles {
    for share in bundle.shares {
      if share.recipient != recipient or share.delivery is not none { continue }
      items.push(Item {
        label: bundle.label(),
        paths: share.paths,
        other_files: bundle.files.size - share.paths.size,
        terms: bundle.terms,
        is_held: bundle.held_on is not none,
      })
    }
  }

  items
}

spec fn are_numbered(shares: [Share], numbers: Map<Recipient, Int>) -> Bool {
  every share in shares { share.delivery is not none or numbers.has(share.recipient) }
}

// Returns the notices that are still to be delivered, which is at most one for each recipient.
// The ledger has to have issued them first.
pub fn undelivered(bundles: [Bundle]) -> List<Notice> {
  claim every notice in result { notice.is_private(bundles) }
  claim if are_notices_issued(bundles) { tell_everyone(result, bundles) }

  var numbers = Map<Recipient, Int>()
  for at, bundle in bundles {
    for i, share in bundle.shares {
      invariant every done in bundles[..at] { are_numbered(done.shares, numbers) }
      invariant are_numbered(bundle.shares[..i], numbers)
      invariant if are_notices_issued(bundles) {
        every recipient, number in numbers { is_latest_notice(number, recipient, bundles) }
      }

      if share.delivery is not none { continue }
      numbers[share.recipient] = share.notices.last() else panic("its notice has been issued")
    }
  }

  numbers.map((recipient, number) => {
    Notice { number, recipient, items: items_for(recipient, bundles) }
  })
}

// The number makes the name unique, so a member's part of it can be cut down to what's safe.
pub fn Notice.file_name(self) -> Text {
  :member(member) = @recipient else return "N{@number}-front-desk.txt"
  var name = ""
  for c in member.first_bytes(100).chars {
    is_safe = unicode.is_letter(c) or c is '0'..='9' | '@' | '.' | '-' | '+'
    name.push_char(if is_safe { c } else { '_' })
  }

  "N{@number}-for-{name}.txt"
}

// Returns none unless a file in the outbox is named as a notice would be.
pub fn number_in_file_name(name: Str) -> Size? {
  (label, some(rest)) = name.cut('-') else return none
  is_for_member = rest.starts_with("for-") and rest.ends_with(".txt")
  if not is_for_member and rest != "front-desk.txt" { return none }
  Size.of(try label.strip_prefix("N")?.to_u64())
}

const for_member = """
  You uploaded the files below to the shared drive, and nobody seems to be using
  them. To keep a bundle, edit any file in it, or give its number to the front
  desk. Days when you've told us that you're away don't count toward the periods.
  The desk can also keep a folder, or all of your files, for longer.
  """

const for_front_desk = """
  Nobody seems to be using the files below, and the upload list doesn't say whose
  they are. Please ask around. A claim or an edit keeps a whole bundle.
  """

fn Item.text(self) -> Text {
  (notice, holding) = (@terms.notice_days, @terms.holding_days)
  var text = if @is_held {
    "Bundle {@label} is in holding. It may be removed {notice + holding} days after you get this.\n"
  } else {
    "Bundle {@label} may enter holding {notice.with_noun("day", "days")} after you get this, "
      + "and be removed {holding.with_noun("day", "days")} after that.\n"
  }

  for path in @paths { text.add("  {printf.replace_control_chars(path)}\n") }
  if @other_files > 0 {
    text.add("  and {@other_files.with_noun("related file", "related files")}, not listed here\n")
  }

  text
}

pub fn Notice.text(self) -> Text {
  "To: {printf.replace_control_chars(@recipient.title())}\n"
    + "Subject: Lost property notice N{@number}\n\n"
    + (if @recipient is :front_desk { for_front_desk } else { for_member })
    + "\n\n"
    + @items.map(item => item.text()).join("\n")
}
