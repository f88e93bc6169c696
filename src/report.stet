// Describes a plan for the front desk. It names everyone's files, so it isn't for members.
import io
import printf { replace_control_chars }
import ./bundles { Bundle, Wait }
import ./keeps { Tally }
import ./notices { Notice }
import ./review { Plan }

pub fn warn(message: Str) {
  io.print_error("lost-property: {replace_control_chars(message)}")
}

fn summary(bundle: Bundle) -> Text {
  owners = bundle.shares.map(share => share.recipient.title()).join(", ")
  "{bundle.label()} ({bundle.files.size.with_noun("file", "files")}; {owners})"
}

fn with_files(title: Str, bundle: Bundle) -> List<Text> {
  var lines: List<Text> = [title]
  for file in bundle.files { lines.push("  {file.path}") }
  lines
}

fn wait_text(wait: Wait) -> Text {
  who = wait.recipient.title()
  match wait.delay {
    :undelivered => "the notice to {who} isn't delivered"
    :away => "{who} is away"
    :days_left(days) => "{who} has {days.with_noun("more day", "more days")}"
  }
}

fn keep_text(kept: Tally) -> Text {
  "{kept.subject.title()} ({kept.file_count.with_noun("file", "files")}): {kept.term.title()}"
}

fn section(heading: Str, lines: [Text]) -> Text {
  if lines.is_empty() { return "" }
  var text = "{heading}:\n"
  for line in lines { text.add("  {replace_control_chars(line)}\n") }
  text
}

pub fn describe(plan: Plan) -> Text {
  var returning = List<Text>(), holding = List<Text>(), removing = List<Text>()
  var waiting = List<Text>()
  for step in plan.steps {
    bundle = step.bundle
    match step.verdict {
      :return_to_use(why) => returning.append(with_files("{summary(bundle)}: {why.name}", bundle))
      :hold => holding.append(with_files(summary(bundle), bundle))
      :remove => removing.append(with_files(summary(bundle), bundle))
      :wait(waits) => {
        stage = if bundle.held_on is none { "on notice" } else { "in holding" }
        waiting.push("{summary(bundle)}, {stage}: {waits.map(wait => wait_text(wait)).join("; ")}")
      }
    }
  }

  for stray in plan.strays {
    returning.push("{stray.file.path}: in holding, but in no bundle")
  }

  text = section("Return to use", returning)
    + section("Go on notice", plan.opened.flat_map(bundle => with_files(summary(bundle), bundle)))
    + section("Enter holding", holding)
    + section("Remove for good", removing)
    + section("Wait", waiting)
  (if text.is_empty() { "Nothing is abandoned.\n" } else { text })
    + section("Kept", plan.kept.map(kept => keep_text(kept)))
}

pub fn describe_outbox(pending: [Notice]) -> Text {
  section("Notices to deliver, in the outbox", pending.map(notice => notice.file_name()))
}
