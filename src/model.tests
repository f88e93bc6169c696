// Compares the whole program with a day-by-day model of SPEC.md, which shares none of its code.
import io
import system { FileTime }
import server/scenarios { main_host, move_clock, read_file, write_file }
import ./main
import ./scene { copy_with_time, date_in, files_in, leave_file, move_on_drive, output_of }

const idle = 2
const notice = 2
const holding = 3

type Person = ann | bob | desk

// Bundle 0 has files of Ann's and Bob's. Bundle 1 has one of Ann's and one that isn't listed.
table Item | path: Str            | bundle: Int | owner: Person {
  pitch    | "talks/pitch.odp"    | 0           | :ann
  slides   | "talks/pitch v2.pdf" | 0           | :bob
  menu     | "menu.odt"           | 1           | :ann
  printout | "menu.pdf"           | 1           | :desk
}

type Few = Int where 0 <= it <= 5

type Event =
  | keep(Item)
  | touch(Item)
  | tidy(Item)  // its whole bundle moves to a folder that the upload list lacks, or back
  | bounce(Person)
  | leave(is_ann: Bool, after: Few, days: Few)

// Some days pass, something may happen, and then the command may be run and notices delivered.
data Round { days: Few, event: Event?, is_quiet: Bool, skips_run: Bool, undelivered: Person? }

type Stage = in_use | on_notice | held(since: Int) | gone

// What a file can be recognized by.
data Marks { path: Text, size_and_time: (Int, FileTime) }

data Pile {
  stage: Stage = :in_use,
  last_edited: Int = -100,
  was_used: Bool = false,
  is_tidied: Bool = false,
  noticed_as: Map<Item, Marks> = Map(),
  deliveries: Map<Person, (Text, Int)> = Map(),  // the notice's label, and the day
}

data Model {
  today: Int = 0,
  piles: List<Pile>,
  days_away: Set<(Person, Int)> = Set(),
  returns: List<(Marks, Int)> = [],  // every file that has returned to use, and the day
}

fn items_of(bundle: Int) -> List<Item> { Item.all.filter(item => item.bundle == bundle) }

fn Model.path(self, item: Item) -> Text {
  if @piles[item.bundle].is_tidied { "tidied/{item.path}" } else { item.path }
}

fn Model.owner(self, item: Item) -> Person {
  if @piles[item.bundle].is_tidied { :desk } else { item.owner }
}

fn Model.marks(self, item: Item) -> Marks {
  place = place_of(item) else panic("{item.name} has gone")
  stat = main_host().run_function(() => io.stat(system.any_path("drive/{place}")))
    else panic("{place} was just listed")
  Marks { path: @path(item), size_and_time: (stat.size, stat.modified) }
}

fn Marks.matches(self, other: Marks) -> Bool {
  @path == other.path or @size_and_time == other.size_and_time
}

fn Model.is_spared(self, item: Item) -> Bool {
  marks = @marks(item)
  @returns.any(((returned, day)) => returned.matches(marks) and @today - day <= idle)
}

fn Model.has_had(self, days: Int, person: Person, since: Int) -> Bool {
  var counted = 0
  for day in since + 1..@today {
    if not @days_away.has((person, day)) { counted += 1 }
  }

  counted >= days and not @days_away.has((person, @today))
}

fn Model.next_stage(self, bundle: Int) -> Stage {
  pile = @piles[bundle]
  if pile.stage is :gone { return :gone }
  if pile.stage is :in_use {
    is_spared = items_of(bundle).any(item => @is_spared(item))
    return if @today - pile.last_edited > idle and not is_spared { :on_notice } else { :in_use }
  }

  for item in items_of(bundle) {
    owner = @owner(item)
    (_, told) = pile.deliveries.get(owner) else return pile.stage
    is_over = if pile.stage is :held(since) {
      @has_had(notice + holding, owner, told) and @has_had(holding, owner, since)
    } else {
      @has_had(notice, owner, told)
    }

    if not is_over { return pile.stage }
  }

  if pile.stage is :on_notice { :held(@today) } else { :gone }
}

fn Model.return_if_used(edit self, bundle: Int) {
  pile = copy @piles[bundle]
  has_moved = pile.noticed_as.any((item, noticed) => noticed.path != @path(item))
  if not pile.was_used and not has_moved { return }

  for item, noticed in pile.noticed_as {
    @returns.push((noticed, @today))
    now = @marks(item)
    if now.matches(noticed) { @returns.push((now, @today)) }
  }

  @piles[bundle] = Pile { last_edited: pile.last_edited, is_tidied: pile.is_tidied }
}

fn Model.run(edit self) {
  for bundle in 0..@piles.size { @return_if_used(bundle) }
  for bundle in 0..@piles.size {
    stage = @next_stage(bundle)
    if stage is :on_notice {
      for item in items_of(bundle) { @piles[bundle].noticed_as[item] = @marks(item) }
    }

    @piles[bundle].stage = stage
  }
}

fn Pile.is_open(self) -> Bool { @stage is :on_notice | :held(_) }

fn place_of(item: Item) -> Text? {
  files_in("drive").keys().first_where(path => path.ends_with(item.path))
}

fn Model.happen(edit self, event: Event) {
  match event {
    :keep(item) => if @piles[item.bundle].is_open() {
      noticed = @piles[item.bundle].noticed_as.get(item) else panic("an open pile was noticed")
      _ = output_of("claim '{noticed.path}'")
      @piles[item.bundle].was_used = true
    }
    :touch(item) => if place_of(item) is some(path) {
      leave_file(path, "{read_file("drive/{path}") else ""}+", 0)
      edit pile = @piles[item.bundle]
      (pile.last_edited, pile.was_used) = (@today, pile.is_open())
    }
    :tidy(chosen) => if @piles[chosen.bundle].stage is :in_use | :on_notice {
      places = items_of(chosen.bundle).map(item => (item, @path(item)))
      @piles[chosen.bundle].is_tidied = not @piles[chosen.bundle].is_tidied
      for (item, place) in places { move_on_drive(place, @path(item)) }
    }
    :bounce(person) => for edit pile in @piles {
      if pile.deliveries.swap_remove(person) is some((label, _)) {
        _ = output_of("bounced {label}")
      }
    }
    :leave(is_ann, after, days) => {
      person: Person = if is_ann { :ann } else { :bob }
      _ = output_of("away {person.name} {date_in(after - 2)} {date_in(after - 2 + days)}")
      for day in 0..=days { @days_away.add((person, @today + after - 2 + day)) }
    }
  }
}

fn Model.is_untold(self, item: Item) -> Bool {
  pile = @piles[item.bundle]
  pile.is_open() and not pile.deliveries.has(@owner(item))
}

// Checks that a person's notice lists exactly what they haven't been told, and may deliver it.
fn Model.check_notice(edit self, person: Person, delivers: Bool) {
  untold = Item.all.filter(item => @owner(item) == person and @is_untold(item))
  letters = files_in("office/outbox").filter((name, _) => name.ends_with("-{person.name}.txt"))
  expect letters.size == min(untold.size, 1)

  for name, text in letters {
    expect Item.all.filter(item => text.contains(item.path)) == untold
    if not delivers { continue }
    (label, _) = name.cut('-')
    _ = output_of("delivered {label}")
    for item in untold { @piles[item.bundle].deliveries[person] = (label, @today) }
  }
}

fn Model.check_places(self) {
  for item in Item.all {
    match @piles[item.bundle].stage {
      :in_use | :on_notice => expect place_of(item) == @path(item)
      :held(_) => expect place_of(item) is some(path) and path.starts_with("Lost property/B")
      :gone => expect place_of(item) is none
    }
  }
}

// With twins, the printout has the size and time of the pitch, which is in the other bundle.
fn set_up(has_twins: Bool) {
  var rows = "path,member,date\n"
  for item in Item.all {
    if has_twins and item is :printout {
      copy_with_time(Item.pitch.path, item.path)
    } else {
      leave_file(item.path, item.name, 100)
    }

    if item.owner is not :desk { rows.add("{item.path},{item.owner.name},{date_in(-100)}\n") }
  }

  write_file("office/uploads.csv", rows)
  write_file(
    "office/policy.json",
    "\{\"idle_days\":{idle},\"notice_days\":{notice},\"holding_days\":{holding}}",
  )
}

test "any history ends as the model says" (rounds: [Round; 9], has_twins: Bool) with scenarios {
  set_time_limit(120s)
  scenarios.run(main.main, autostart: false, () => {
    set_up(has_twins)
    var model = Model { piles: [Pile {}, Pile {}] }
    for round in rounds {
      move_clock(24h * round.days)
      model.today += round.days
      if not round.is_quiet and round.event is some(event) { model.happen(event) }
      if round.skips_run and not round.is_quiet { continue }

      foretold = output_of("preview drive")
      model.check_places()
      expect output_of("apply drive").cut_text("Notices to deliver").0 == foretold
      model.run()
      model.check_places()
      for person in Person.all {
        model.check_notice(person, delivers: round.undelivered != person)
      }
    }
  })
}
