// Compares the whole program with a day-by-day model of SPEC.md, which shares none of its code.
import io
import system { FileTime }
import server/scenarios { main_host, move_clock, remove_file, run_command, write_file }
import ./main
import ./scene { copy_with_time, date_in, files_in, leave_file, move_on_drive, output_of }

table Person | title: Str {
  ann        | "ann"
  bob        | "bob"
  desk       | "the front desk"
}

// All the names in a folder have one stem, so to the model a bundle is just a folder's files.
table Item | path: Str            | owner: Person {
  pitch    | "talks/pitch.odp"    | :ann
  slides   | "talks/pitch v2.pdf" | :bob
  menu     | "menu.odt"           | :ann
  printout | "menu.pdf"           | :desk
}

table Newcomer | path: Str {
  same_name    | "talks/pitch.odp"
  version      | "talks/pitch v3.odp"
  format       | "menu.txt"
  unrelated    | "work/budget.ods"
}

// What a keep may be on. Ann's and Bob's have no path.
table Target | path: Str?        | person: Person? {
  talks      | "talks"           | none
  tidied     | "tidied"          | none
  pitch      | "talks/pitch.odp" | none
  printout   | "menu.pdf"        | none
  ann        | none              | :ann
  bob        | none              | :bob
}

type Few = Int where 0 <= it <= 5
type Lateness = Int where -1 <= it <= 8
type Period = Int where 1 <= it <= 4

// `file` counts round and round the files that there are.
type Event =
  | claim_file(file: Few)
  | keep(Target, days: Few?)  // for good if it has no days
  | release(back: Few)        // `back` counts from the latest keep, even to one that has ended
  | touch(file: Few)
  | tidy(file: Few)  // its whole bundle moves to a folder that the upload list lacks, or back
  | move(file: Few)  // it alone moves in that way
  | fetch(file: Few, is_edited: Bool)  // it's taken out of holding, and put where it belongs
  | delete(file: Few)
  | add(Newcomer, days_ago: Few)  // it replaces any file that has that path
  | deliver(Person, back: Few)    // `back` counts from their latest notice, even to a replaced one
  | deliver_on(Person, back: Few, days_ago: Lateness)
  | bounce(Person, back: Few)
  | leave(is_ann: Bool, after: Few, days: Few)
  | come_back(is_ann: Bool)
  | list(file: Few, is_ann: Bool, days_ago: Few?)  // a new row, which is ancient if it has no age
  | unlist(row: Few)
  | set_policy(idle: Period, notice: Period, holding: Period)

// Some days pass, something may happen, and then the command may be run and notices delivered.
data Round { days: Few, event: Event?, is_quiet: Bool, skips_run: Bool, undelivered: Set<Person> }

data Periods { idle: Int = 2, notice: Int = 2, holding: Int = 3 }

// What a file can be recognized by. `path` is where it belongs, even while it's in holding.
data Marks { path: Text, size_and_time: (Int, FileTime) }

data Document { marks: Marks, contents: Text, saved_on: Int, held_in: Int? = none }
data Upload { path: Text, person: Person, day: Int }

// A bundle that's on notice or in holding.
data Pile {
  number: Int,
  folder: Text,
  opened_on: Int,
  periods: Periods,
  noticed: List<Marks>,
  owned: Map<Person, Set<Text>>,
  held_since: Int? = none,
  is_claimed: Bool = false,
  was_covered: Bool = false,
  deliveries: Map<Person, (Text, Int)> = Map(),  // the notice's label, and the day
}

// A notice as it was first seen in the outbox, and the bundles that delivering it would count for.
data Letter {
  label: Text,
  person: Person,
  written_on: Int,
  listed: Map<Int, Set<Text>>,
  counts_for: Set<Int>,
}

data Model {
  today: Int = 0,
  periods: Periods = Periods {},
  documents: List<Document> = [],
  uploads: List<Upload> = [],
  piles: List<Pile> = [],
  pile_count: Int = 0,
  letters: List<Letter> = [],
  days_away: Set<(Person, Int)> = Set(),
  returns: List<(Marks, Int)> = [],      // every file that has returned to use, and the day
  last_days: Map<Target, Int?> = Map(),  // the keeps that were in force at or since the last run
  ever_kept: List<Target> = [],
  folders: Set<Text> = Set(),  // all that have been made on the drive, since none is ever deleted
}

fn folder_of(path: Str) -> Text {
  (folder, name) = path.cut_last('/')
  if name is none { "" } else { folder }
}

fn Document.place(self) -> Text {
  if @held_in is some(number) { "Lost property/B{number}/{@marks.path}" } else { @marks.path }
}

fn Document.folder(self) -> Text { folder_of(@marks.path) }

fn Marks.matches(self, other: Marks) -> Bool {
  @path == other.path or @size_and_time == other.size_and_time
}

fn Pile.place_of(self, path: Str) -> Text {
  if @held_since is none { path } else { "Lost property/B{@number}/{path}" }
}

fn Model.find(self, place: Str) -> Int? {
  @documents.find_where(document => document.place() == place)
}

fn Model.documents_in(self, folder: Str) -> List<Document> {
  @documents.filter(document => document.folder() == folder)
}

fn Target.title(self) -> Text { @path else "the files of {@name}" }

fn Model.covers(self, target: Target, path: Str) -> Bool {
  if target.path is some(kept) { return "{path}/".starts_with("{kept}/") }
  @uploads.any(row => row.path == path and row.person == target.person)
}

fn Model.is_in_force(self, target: Target) -> Bool {
  @last_days.any((kept, last_day) => kept == target and @today <= (last_day else @today))
}

fn Model.has_kept_file(self, folder: Str) -> Bool {
  Target.all.any(target => {
    @is_in_force(target) and @documents_in(folder).any(file => @covers(target, file.marks.path))
  })
}

fn Model.notice_covered_piles(edit self, targets: [Target]) {
  for at, pile in copy @piles {
    if targets.any(target => pile.noticed.any(marks => @covers(target, marks.path))) {
      @piles[at].was_covered = true
    }
  }
}

// What a run should do.

// Returns the lines of the section "Kept", and the warnings.
fn Model.list_keeps(self) -> (List<Text>, List<Text>) {
  var lines = List<Text>(), warnings = List<Text>()
  for target in [Target.printout, :talks, :pitch, :tidied, :ann, :bob] {
    if not @is_in_force(target) { continue }
    count = @documents.count(document => @covers(target, document.marks.path))
    term = if @last_days[target] is some(day) {
      "through {date_in(day - @today)}"
    } else {
      "for good"
    }

    lines.push("  {target.title()} ({count.with_noun("file", "files")}): {term}")
    if count == 0 {
      warnings.push("lost-property: the keep on {target.title()} covers no file")
    }
  }

  (lines, warnings)
}

// What's said of each bundle: the heading that it's under, and why it returns or waits.
type Report = Map<Int, (Text, Set<Text>)>

fn Model.divide(self, noticed: [Marks]) -> Map<Person, Set<Text>> {
  var owned = Map<Person, Set<Text>>()
  for marks in noticed {
    var owners = @uploads.filter(row => row.path == marks.path).map(row => row.person)
    if owners.is_empty() { owners.push(:desk) }
    for person in owners { owned.get_or_insert(person, Set()).add(marks.path) }
  }

  owned
}

fn Model.is_used(self, pile: Pile) -> Bool {
  found = @documents_in(pile.folder).map(file => (file.place(), file.marks.size_and_time))
  expected = pile.noticed.map(marks => (pile.place_of(marks.path), marks.size_and_time))
  has_fresh_upload = @uploads.any(row => {
    pile.noticed.any(marks => marks.path == row.path)
      and row.day >= pile.opened_on - pile.periods.idle
  })

  pile.is_claimed or pile.was_covered or has_fresh_upload or Set.of(found) != Set.of(expected)
}

// From here on, only a new notice can start this person's clock for the bundle.
fn Model.start_again(edit self, person: Person, edit pile: Pile) {
  _ = pile.deliveries.swap_remove(person)
  for edit letter in @letters {
    if letter.person == person { _ = letter.counts_for.swap_remove(pile.number) }
  }
}

// Whoever has gained a file, or has none left, no longer counts as told.
fn Model.update_owners(edit self, edit pile: Pile) {
  owned = @divide(pile.noticed)
  for person, had in replace(edit pile.owned, owned) {
    if not (owned.get(person) is some(has) and had.has_all(has)) { @start_again(person, edit pile) }
  }
}

fn Model.is_in_pile(self, document: Document) -> Bool {
  @piles.any(pile => pile.noticed.any(marks => pile.place_of(marks.path) == document.place()))
}

fn Model.record_return(edit self, pile: Pile) {
  for noticed in pile.noticed {
    @returns.push((noticed, @today))
    if (@find(pile.place_of(noticed.path)) else @find(noticed.path)) is some(at) {
      @returns.push((@documents[at].marks, @today))
    }

    // A file that has left returns under the path that it has now, too.
    if @find(pile.place_of(noticed.path)) is not none { continue }
    for document in @documents {
      if document.marks.size_and_time == noticed.size_and_time and not @is_in_pile(document) {
        @returns.push((document.marks, @today))
      }
    }
  }
}

// Returns the warning for each file whose name had been taken.
fn Model.put_back(edit self, number: Int) -> List<Text> {
  var warnings = List<Text>()
  for at, document in copy @documents {
    if document.held_in != number { continue }
    own = document.marks.path
    (base, some(extension)) = own.cut_last('.') else panic("every name has an extension")
    var path = copy own, attempt = 0
    while @find(path) is not none {
      attempt += 1
      path = "{base} (returned{if attempt > 1 { " {attempt}" } else { "" }}).{extension}"
    }

    if path != own {
      warnings.push("lost-property: {own} is taken, so the held file is now {path}")
    }

    (@documents[at].marks.path, @documents[at].held_in) = (path, none)
  }

  warnings
}

fn Model.days_here(self, person: Person, since: Int) -> Int {
  var counted = 0
  for day in since + 1..@today {
    if not @days_away.has((person, day)) { counted += 1 }
  }

  counted
}

fn Model.wait_for(self, person: Person, pile: Pile) -> Text? {
  (_, told) = pile.deliveries.get(person) else return "the notice to {person.title} isn't delivered"
  if @days_away.has((person, @today)) { return "{person.title} is away" }

  var left = pile.periods.notice - @days_here(person, told)
  if pile.held_since is some(since) {
    left = pile.periods.holding + max(left, -@days_here(person, since))
  }

  if left > 0 {
    "{person.title} has {left.with_noun("more day", "more days")}"
  } else {
    none
  }
}

fn Model.is_idle(self, document: Document) -> Bool {
  var uses: List<Int> = [document.saved_on]
  uses += @uploads.filter(row => row.path == document.marks.path).map(row => row.day)
  uses += @returns.filter(((marks, _)) => marks.matches(document.marks)).map(((_, day)) => day)
  uses.all(day => @today - day > @periods.idle)
}

// Returns what's printed, and the warnings.
fn Model.run(edit self) -> (Report, List<Text>) {
  var report = Report(), warnings = List<Text>()
  @notice_covered_piles(@last_days.keys())
  @last_days = @last_days.filter((target, _) => @is_in_force(target))
  for pile in copy @piles {
    if not @is_used(pile) { continue }
    @record_return(pile)
    why: Text = if pile.is_claimed {
      "claimed"
    } else if pile.was_covered {
      "kept"
    } else {
      "edited"
    }

    report[pile.number] = ("Return to use", Set.of([why]))
  }

  for earlier in replace(edit @piles, []) {
    var pile = copy earlier
    @update_owners(edit pile)
    if report.has(pile.number) {
      warnings += @put_back(pile.number)
      continue
    }

    waits = Set.of(pile.owned.filter_map((person, _) => @wait_for(person, pile)))
    if not waits.is_empty() {
      report[pile.number] = ("Wait", waits)
      @piles.push(pile)
    } else if pile.held_since is none {
      report[pile.number] = ("Enter holding", Set())
      @piles.push(Pile { ..pile, held_since: @today })
      for edit document in @documents {
        if document.folder() == pile.folder { document.held_in = pile.number }
      }
    } else {
      report[pile.number] = ("Remove for good", Set())
      @documents.retain(document => document.held_in != pile.number)
    }
  }

  for path in @documents.map(document => document.marks.path).sorted() {
    folder = folder_of(path)
    documents = @documents_in(folder)
    if @piles.any(pile => pile.folder == folder) { continue }
    if not documents.all(document => @is_idle(document)) or @has_kept_file(folder) { continue }

    @pile_count += 1
    report[@pile_count] = ("Go on notice", Set())
    noticed = documents.map(document => document.marks)
    owned = @divide(noticed)
    @piles.push(Pile {
      number: @pile_count,
      folder,
      opened_on: @today,
      periods: @periods,
      noticed,
      owned,
    })
  }

  // A longer policy doesn't bring back an idle period that was over.
  @returns.retain(((_, day)) => @today - day <= @periods.idle)
  (report, warnings)
}

// What people do, both to the real drive and office and to the model.

fn marks_at(place: Str, path: Str) -> Marks {
  stat = main_host().run_function(() => io.stat(system.any_path("drive/{place}")))
    else panic("{place} was just saved")
  Marks { path, size_and_time: (stat.size, stat.modified) }
}

fn Model.add_document(edit self, path: Str, contents: Str, days_ago: Int) {
  leave_file(path, contents, days_ago)
  @folders.add(path.cut('/').0)
  @documents.retain(document => document.place() != path)
  @documents.push(Document { marks: marks_at(path, path), contents, saved_on: @today - days_ago })
}

fn Model.write_office(self) {
  rows = @uploads.map(row => "{row.path},{row.person.name},{date_in(row.day - @today)}\n")
  write_file("office/uploads.csv", "path,member,date\n" + rows.join(""))
  Periods { idle, notice, holding } = @periods
  write_file(
    "office/policy.json",
    "\{\"idle_days\":{idle},\"notice_days\":{notice},\"holding_days\":{holding}}",
  )
}

fn Model.pick(self, file: Few) -> Int? {
  if @documents.is_empty() { none } else { file % @documents.size }
}

fn tidied(path: Str) -> Text {
  if path.strip_prefix("tidied/") is some(original) { original } else { "tidied/{path}" }
}

// Does nothing if the new path is taken.
fn Model.move(edit self, at: Int, path: Str) {
  if @find(path) is not none { return }
  @folders.add(path.cut('/').0)
  edit document = @documents[at]
  move_on_drive(document.place(), path)
  (document.marks.path, document.held_in) = (path, none)
}

fn member(is_ann: Bool) -> Person {
  if is_ann { :ann } else { :bob }
}

fn Model.touch(edit self, at: Int) {
  edit document = @documents[at]
  document.contents.add("+")
  leave_file(document.place(), document.contents, 0)
  document.marks = marks_at(document.place(), document.marks.path)
  document.saved_on = @today
}

fn Model.pick_letter(self, person: Person, back: Few) -> Letter? {
  latest_first = @letters.filter(letter => letter.person == person).reversed()
  if latest_first.is_empty() { none } else { latest_first[back % latest_first.size] }
}

fn Pile.waits_for(self, letter: Letter) -> Bool {
  letter.counts_for.has(@number) and not @deliveries.has(letter.person)
}

fn Model.start_clocks(edit self, letter: Letter, day: Int) {
  for edit pile in @piles {
    if pile.waits_for(letter) { pile.deliveries[letter.person] = (letter.label, day) }
  }
}

fn Model.deliver(edit self, letter: Letter) {
  _ = output_of("delivered {letter.label}")
  @start_clocks(letter, @today)
}

fn Model.deliver_on(edit self, letter: Letter, day: Int) {
  date = date_in(day - @today)
  outcome = run_command("delivered {letter.label} --on {date}")
  waiting = @piles.count(pile => pile.waits_for(letter))
  if day > @today or (day < letter.written_on and waiting > 0) {
    expect outcome.exit_code == 1 and outcome.stdout == "" and outcome.stderr.contains("{date}")
    return
  }

  reply: Text = if waiting == 0 {
    "No bundle was waiting for {letter.label}.\n"
  } else {
    "{letter.label} was delivered on {date}, which starts the clock for {waiting} "
      + if waiting == 1 { "bundle.\n" } else { "bundles.\n" }
  }

  expect outcome == scenarios.CommandResult { stdout: reply }
  @start_clocks(letter, day)
}

fn Model.bounce(edit self, letter: Letter) {
  _ = output_of("bounced {letter.label}")
  @notice_covered_piles(@last_days.keys())
  for earlier in replace(edit @piles, []) {
    var pile = copy earlier
    relied_on_it = if pile.deliveries.get(letter.person) is some((label, _)) {
      label == letter.label
    } else {
      letter.counts_for.has(pile.number)
    }

    if relied_on_it { @start_again(letter.person, edit pile) }
    @update_owners(edit pile)
    @piles.push(pile)
  }
}

fn Model.keep(edit self, target: Target, days: Few?) {
  until = if days is some(n) { " --until {date_in(n)}" } else { "" }
  command = if target.path is some(path) {
    "keep drive {path}"
  } else {
    "keep-member {target.name}"
  }

  is_known = (target is :talks | :tidied and @folders.has(target.name))
    or @documents.any(document => @covers(target, document.marks.path))
    or @uploads.any(row => row.person == target.person)
    or (target.path is not none and @piles.any(pile => {
      pile.held_since is not none and pile.noticed.any(marks => @covers(target, marks.path))
    }))

  expect run_command(command + until).exit_code == if is_known { 0 } else { 1 }
  if not is_known { return }
  @last_days[target] = days.map(n => @today + n)
  @ever_kept.push(target)
  @notice_covered_piles(if target.path is none { @last_days.keys() } else { [target] })
}

fn Model.release(edit self, target: Target) {
  command = if target.path is some(path) {
    "release {path}"
  } else {
    "release-member {target.name}"
  }

  expect run_command(command).exit_code == if @is_in_force(target) { 0 } else { 1 }
  if not @is_in_force(target) { return }
  if target.path is none { @notice_covered_piles(@last_days.keys()) }
  _ = @last_days.swap_remove(target)
}

fn Model.happen(edit self, event: Event) {
  match event {
    :keep(target, days) => @keep(target, days)
    :release(back) => if not @ever_kept.is_empty() {
      @release(@ever_kept.reversed()[back % @ever_kept.size])
    }
    :claim_file(file) => {
      paths = @piles.flat_map(pile => pile.noticed.map(marks => marks.path))
      if paths.is_empty() { return }
      path = paths[file % paths.size]
      _ = output_of("claim '{path}'")
      for edit pile in @piles {
        if pile.noticed.any(marks => marks.path == path) { pile.is_claimed = true }
      }
    }
    :touch(file) => if @pick(file) is some(at) { @touch(at) }
    :tidy(file) => if @pick(file) is some(chosen) {
      folder = @documents[chosen].folder()
      for at, document in copy @documents {
        if document.folder() == folder and document.held_in is none {
          @move(at, tidied(document.marks.path))
        }
      }
    }
    :move(file) => if @pick(file) is some(at) { @move(at, tidied(@documents[at].marks.path)) }
    :fetch(file, is_edited) => if @pick(file) is some(at) {
      @move(at, @documents[at].marks.path)
      if is_edited { @touch(at) }
    }
    :delete(file) => if @pick(file) is some(at) {
      remove_file("drive/{@documents.remove(at).place()}")
    }
    :add(newcomer, days_ago) => @add_document(newcomer.path, "added on day {@today}", days_ago)
    :deliver(person, back) => if @pick_letter(person, back) is some(letter) { @deliver(letter) }
    :deliver_on(person, back, days_ago) => if @pick_letter(person, back) is some(letter) {
      @deliver_on(letter, @today - days_ago)
    }
    :bounce(person, back) => if @pick_letter(person, back) is some(letter) { @bounce(letter) }
    :leave(is_ann, after, days) => {
      person = member(is_ann)
      _ = output_of("away {person.name} {date_in(after - 2)} {date_in(after - 2 + days)}")
      for day in 0..=days { @days_away.add((person, @today + after - 2 + day)) }
    }
    :come_back(is_ann) => {
      person = member(is_ann)
      withdrawn = @days_away.filter(((who, day)) => who == person and day > @today)
      expect run_command("back {person.name}").exit_code == if withdrawn.is_empty() { 1 } else { 0 }
      @days_away = @days_away.difference(withdrawn)
    }
    :list(file, is_ann, days_ago) => if @pick(file) is some(at) {
      day = @today - (days_ago else 200)
      @uploads.push(Upload { path: @documents[at].marks.path, person: member(is_ann), day })
      @write_office()
    }
    :unlist(row) => if not @uploads.is_empty() {
      _ = @uploads.remove(row % @uploads.size)
      @write_office()
    }
    :set_policy(idle, notice, holding) => {
      @periods = Periods { idle, notice, holding }
      @write_office()
    }
  }
}

// What the program did.

fn read_report(printed: Str) -> Report {
  var report = Report(), heading = ""
  for line in printed.lines() {
    if not line.starts_with(" ") { heading = line.trim_suffix(":") }
    rest = line.strip_prefix("  B") else continue
    number = rest.cut(' ').0.to_int() else panic("a label has a number")
    reasons = rest.cut_text(": ").1
    report[number] = (heading, Set.of(reasons?.split_text("; ").map(why => Text(why)) else []))
  }

  report
}

// The paths that a notice lists, by bundle.
fn read_notice(text: Str) -> Map<Int, Set<Text>> {
  var listed = Map<Int, Set<Text>>(), number = 0
  for line in text.lines() {
    if line.strip_prefix("Bundle B") is some(rest) {
      number = rest.cut(' ').0.to_int() else panic("a label has a number")
    } else if line.strip_prefix("  ") is some(path) and not path.ends_with("not listed here") {
      listed.get_or_insert(number, Set()).add(path)
    }
  }

  listed
}

// Checks that a person's notice lists exactly what they haven't been told.
fn Model.check_notice(edit self, person: Person) {
  untold = Map.of_pairs(@piles.filter_map(pile => {
    if pile.deliveries.has(person) { none } else { (pile.number, copy try pile.owned.get(person)) }
  }))

  letters = files_in("office/outbox").filter((name, _) => name.ends_with("-{person.name}.txt"))
  expect letters.size == min(untold.size, 1)
  for name, text in letters {
    expect text.starts_with("To: {person.title}\n") and read_notice(text) == untold
    for document in @documents {
      path = document.marks.path
      if text.contains(path) {
        expect untold.any((_, own) => own.any(it => it.contains(path)))
      }
    }

    // A notice may be rewritten with less, but what's new needs a new number.
    (label, _) = name.cut('-')
    if @letters.first_where(letter => letter.label == label) is some(first) {
      expect first.person == person and first.counts_for.has_all(Set.of(untold.keys()))
      expect untold.all((number, paths) => first.listed[number].has_all(paths))
    } else {
      @letters.push(Letter {
        label,
        person,
        written_on: @today,
        listed: untold,
        counts_for: Set.of(untold.keys()),
      })
    }
  }
}

fn Model.check_drive(self) {
  expect files_in("drive") == Map.of(@documents, document => (document.place(), document.contents))
}

// With twins, the printout has the size and time of the pitch, which is in the other bundle.
fn set_up(has_twins: Bool) -> Model {
  var model = Model {}
  for item in Item.all {
    if has_twins and item is :printout {
      copy_with_time(Item.pitch.path, item.path)
      model.documents.push(Document { ..model.documents[0], marks: marks_at(item.path, item.path) })
    } else {
      model.add_document(item.path, item.name, 100)
    }

    if item.owner is not :desk {
      model.uploads.push(Upload { path: item.path, person: item.owner, day: -100 })
    }
  }

  model.write_office()
  model
}

fn Model.wait(edit self, days: Int) {
  move_clock(24h * days)
  @today += days
}

fn quiet_round(days: Few) -> Round {
  Round { days, event: none, is_quiet: true, skips_run: false, undelivered: Set() }
}

fn Model.play(edit self, round: Round) {
  @wait(round.days)
  if not round.is_quiet and round.event is some(event) { @happen(event) }
  for person in Person.all { @check_notice(person) }
  if round.skips_run and not round.is_quiet { return }

  (kept, empty_keeps) = @list_keeps()
  preview = run_command("preview drive")
  foretold = preview.stdout
  expect preview.exit_code == 0 and preview.stderr.lines().map(line => Text(line)) == empty_keeps
  expect (foretold.cut_text("Kept:\n").1 else "").lines().map(line => Text(line)) == kept
  @check_drive()
  outcome = run_command("apply drive")
  expect outcome.exit_code == 0 and outcome.stdout.cut_text("Notices to deliver").0 == foretold
  (report, warnings) = @run()
  expect read_report(foretold) == report
  expect outcome.stderr.lines().map(line => Text(line)).sorted()
    == (empty_keeps + warnings).sorted()
  @check_drive()
  expect not @piles.any(pile => @has_kept_file(pile.folder))
  for person in Person.all { @check_notice(person) }
  for person in Person.all {
    if round.undelivered.has(person) { continue }
    if @pick_letter(person, 0) is some(letter) { @deliver(letter) }
  }
}

// Few histories would get far on their own, so some begin with a few quiet runs.
table Start  | gaps: List<Few> {
  in_use     | []
  on_notice  | [0]
  in_holding | [0, 3]
}

test "any history ends as the model says" (start: Start, rounds: [Round; 9], has_twins: Bool)
    with scenarios {
  set_time_limit(120s)
  scenarios.run(main.main, autostart: false, () => {
    var model = set_up(has_twins)
    for days in start.gaps { model.play(quiet_round(days)) }
    for round in rounds { model.play(round) }

    // Left alone for long enough, every file that isn't kept for good goes.
    for target, last_day in copy model.last_days {
      if last_day is none { model.release(target) }
    }

    for _ in 0..4 {
      model.wait(20)
      model.play(quiet_round(0))
    }

    expect files_in("drive").is_empty()
  })
}

fn round_with(days: Few, event: Event, undelivered: [Person] = []) -> Round {
  Round { days, event, is_quiet: false, skips_run: false, undelivered: Set.of(undelivered) }
}

// Most of those rounds are quiet, so that bundles get far. Here something happens in every one.
data BusyRound { days: Period, event: Event, skips_run: Bool, undelivered: Set<Person> }

test "any busy history ends as the model says" (start: Start, rounds: [BusyRound; 16])
    with scenarios {
  set_time_limit(120s)
  scenarios.run(main.main, autostart: false, () => {
    var model = set_up(has_twins: false)
    for days in start.gaps { model.play(quiet_round(days)) }
    for round in rounds {
      model.play(Round {
        ..round_with(round.days, round.event),
        skips_run: round.skips_run,
        undelivered: round.undelivered,
      })
    }
  })
}

// Few drawn histories have all the steps that this takes.
test "a replaced notice that's delivered late counts only for what it listed" with scenarios {
  scenarios.run(main.main, autostart: false, () => {
    var model = set_up(has_twins: false)
    model.play(round_with(0, :add(:unrelated, days_ago: 2), undelivered: Person.all))
    model.play(round_with(1, :list(4, is_ann: true, days_ago: none), undelivered: Person.all))
    expect model.letters.count(letter => letter.person == :ann) == 2

    change = each(Event.claim_file(0), :unlist(0), :list(1, true, none), :bounce(:ann, each(0, 1)))
    model.play(round_with(0, change, undelivered: Person.all))
    model.play(round_with(1, :deliver(:ann, each(0, 1, 2)), undelivered: [:ann]))
    model.play(round_with(each(1, 3), :bounce(:ann, each(0, 1, 2)), undelivered: [:ann]))
    for days in [0, 3, 4] { model.play(quiet_round(days)) }
  })
}

// Nor do many have a keep that begins and ends between two runs.
test "any keep on any stage ends as the model says, however it ends" with scenarios {
  set_time_limit(120s)
  scenarios.run(main.main, autostart: false, () => {
    var model = set_up(has_twins: false)
    for days in each(Start.all).gaps { model.play(quiet_round(days)) }
    model.play(Round { ..round_with(0, :keep(each(Target.all), 1)), skips_run: each(false, true) })
    if each(false, true) { model.happen(:release(0)) }
    for days in [4, 3, 3, 4] { model.play(quiet_round(days)) }
  })
}

// Nor a notice that waits for days, and is then typed in with a day near the one that it was
// written.
test "a notice that's typed in late ends as the model says, on any stage" with scenarios {
  set_time_limit(120s)
  scenarios.run(main.main, autostart: false, () => {
    var model = set_up(has_twins: false)
    for days in each(Start.all).gaps { model.play(quiet_round(days)) }
    person = each(Person.ann, :desk)
    model.play(round_with(1, :bounce(person, 0), undelivered: [person]))
    model.play(round_with(1, :add(:unrelated, days_ago: 5), undelivered: [person]))
    late = Event.deliver_on(person, back: each(0, 1), days_ago: each(-1, 0, 3, 4, 5))
    model.play(round_with(3, late, undelivered: [person]))
    for days in [1, 2, 4] { model.play(quiet_round(days)) }
  })
}
