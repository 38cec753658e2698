// Plays a lab that does anything at all, and keeps a notebook of its own.
import server/scenarios { write_file }
import ../fixtures { libraries_header, run_header, samples_header, volumes_header }
import ../main { output_of, refusal_of, with_empty_folder }
import ../notebook { Notebook, Tally, Tube, microliters }
import ../settings { CloseEnough, Margin }

type Plant = oak | ash | elm | yew | fir
type Hundreds = Int where 0 <= it <= 30
type Positions = Int where 1 <= it <= 4
type Notch = Int where 1 <= it <= 100  // the pipette's step, in hundredths

table RunName        | typed: Str {
  first              | "first"
  second             | "second"
  third              | "third"
  first_in_capitals  | "FiRST"
  second_with_spaces | " second  "
}

// Amounts come from short lists, so that most pools are accepted and many land just on a limit.
table Dose | hundredths: Int {
  usual    | 100
  more     | 101
  double   | 200
  large    | 550
  short    | 99
}

table Fill   | hundredths: Int {
  full       | 2000
  half       | 1000
  low        | 550
  last_drops | 200
  empty      | 0
}

// Each plant's own tag is 4 from the others, except that fir's is 1 from oak's and 3 from ash's.
const own_tags: List<Text> = ["AAAA", "CCCC", "GGGG", "TTTT", "AAAC"]

type TagChoice = own | neighbors | half_way

data Stock { tag: TagChoice, fill: Fill, target: Hundreds }

fn Stock.tube(self, plant: Plant) -> Tube {
  tag = match @tag {
    :own => own_tags[Int(plant)]
    :neighbors => own_tags[(Int(plant) + 1) % own_tags.size]
    :half_way => "GGTT"
  }

  Tube { tag, left: @fill.hundredths, target: 100 + 200 * @target }
}

data Reading { usable: Hundreds, duplicates: Hundreds }

// Both lists of a run have an item for each Plant.
type Doses = [Dose?; 5]
type Readings = [Reading; 5]

type Action =
  | list(Plant, Stock)
  | reprep(Plant, preparation: Positions, Stock)
  | set(min_volume: Dose, min_distance: Positions, Margin, CloseEnough, Notch)
  | follow_plan(RunName, pool: u8)
  | mix(RunName, Doses)
  | count(RunName, Readings, repeats_volumes: Bool)
  | mix_and_count(RunName, Doses, Readings)
  | withdraw(RunName)
  | shelve(Plant, another: Plant?, is_shelved: Bool)

// Runs a command on a file of these rows, and expects it to be accepted or else to change nothing.
fn expect_verdict(is_accepted: Bool, command: Str, header: Str, rows: [Text]) {
  write_file("in.csv", header + rows.join("\n"))
  _ = if is_accepted { output_of(command) } else { refusal_of(command) }
}

fn volumes_of(doses: Doses) -> Map<Text, Int> {
  var volumes = Map<Text, Int>()
  for plant in Plant.all {
    if doses[Int(plant)] is some(dose) { volumes[plant.name] = dose.hundredths }
  }

  if volumes.is_empty() { volumes["oak"] = 100 }
  volumes
}

fn add_run(
  edit book: Notebook,
  run: Str,
  volumes: Map<Text, Int>,
  readings: Readings,
  has_volumes: Bool,
) {
  var tallies = Map<Text, Tally>(), rows = List<Text>()
  for name, volume in volumes {
    reading = readings[Int(Plant.from_name(name) else panic("not a plant: {name}"))]
    (usable, duplicates) = (100 * reading.usable, 10 * reading.duplicates)
    tallies[name] = Tally { usable, duplicates }
    cell = if has_volumes { microliters(volume) } else { "" }
    rows.push("{name},{cell},{usable + duplicates + 7},{duplicates},{usable}")
  }

  is_accepted = if has_volumes {
    book.mix_and_count(run, volumes, tallies)
  } else {
    book.count(run, tallies)
  }

  expect_verdict(is_accepted, "add '{run}' in.csv", run_header, rows)
}

// Checks all that `withdraw` printed after its first line.
fn expect_warning(printed: Str, to_recount: [Text]) {
  warning = "These runs may count repeats of its reads as duplicates: {to_recount.join(", ")}. "
    + "Recount them, withdraw them and add them again.\n"
  expect printed.cut('\n').1
    == (if to_recount.is_empty() { "" } else { warning }) + output_of("plan")
}

fn carry_out(edit book: Notebook, action: Action) {
  match action {
    :list(plant, stock) => {
      tube = stock.tube(plant)
      expect_verdict(book.list(plant.name, tube), "samples in.csv", samples_header, [
        "{plant},{tube.tag},{microliters(tube.left)},{tube.target}",
      ])
    }
    :reprep(plant, preparation, stock) => {
      tube = stock.tube(plant)
      expect_verdict(
        book.reprep(plant.name, preparation, tube.tag, tube.left),
        "reprep in.csv",
        libraries_header,
        ["{plant},{preparation},{tube.tag},{microliters(tube.left)}"],
      )
    }
    :set(dose, min_distance, margin, close_enough, volume_step) => {
      min_volume = dose.hundredths
      _ = output_of(
        "set --min-volume {microliters(min_volume)} --min-distance {min_distance} "
          + "--margin {margin} --close-enough {close_enough} "
          + "--volume-step {microliters(volume_step)}"
      )
      book = Notebook { ..book, min_volume, min_distance, margin, close_enough, volume_step }
    }
    :follow_plan(run, choice) => {
      pools = printed_pools(book, output_of("plan"))
      if pools.is_empty() or book.knows_run(run.typed) { return }
      at = Int(choice) % pools.size
      write_file("in.csv", output_of("plan --csv"))
      _ = output_of("mix '{run.typed}' in.csv --pool {at + 1}")
      expect book.mix(run.typed, pools[at])
    }
    :mix(run, doses) => {
      volumes = volumes_of(doses)
      rows = volumes.map((name, volume) => "{name},{microliters(volume)}")
      expect_verdict(book.mix(run.typed, volumes), "mix '{run.typed}' in.csv", volumes_header, rows)
    }
    :count(run, readings, repeats_volumes) => if book.runs.get(run.typed) is some(page) {
      add_run(edit book, run.typed, page.volumes, readings, repeats_volumes)
    }
    :mix_and_count(run, doses, readings) =>
      add_run(edit book, run.typed, volumes_of(doses), readings, true)
    :withdraw(run) => {
      to_recount = book.to_recount(run.typed)
      if book.withdraw(run.typed) {
        expect_warning(output_of("withdraw '{run.typed}'"), to_recount)
      } else {
        _ = refusal_of("withdraw '{run.typed}'")
      }
    }
    :shelve(plant, another, is_shelved) => {
      var names: List<Text> = [plant.name]
      if another is some(second) { names.push(second.name) }
      command = (if is_shelved { "shelve " } else { "unshelve " }) + names.join(" ")
      _ = if book.shelve(names, is_shelved) { output_of(command) } else { refusal_of(command) }
    }
  }
}

// Returns the cells of each row under a section's heading and its column names.
fn rows_of(section: Str) -> List<List<Text>> {
  lines = section.lines()
  first_row = if lines[1].starts_with("A run leaves room ") { 3 } else { 2 }
  lines[first_row..].map(line => line.words().map(word => "{word}"))
}

// A pool never asks for more than the 5,000 reads of a run, and only a full one has its margin cut.
fn check_heading(book: Notebook, section: Str) {
  asked = section.words().get(7) else panic("not a heading: {section}")
  reads = asked.replace(",", "").to_int() else panic("not a count: {asked}")
  expect 1 <= reads <= 5000
  if section.cut_text("margin of only ").1 is some(rest) {
    expect reads == 5000 and rest.cut('%').0.to_int() is some(cut) and 0 <= cut < book.margin
  }
}

// Reads the pools as a person at the bench would, and checks what's printed beside each volume.
fn printed_pools(book: Notebook, plan: Str) -> List<Map<Text, Int>> {
  var pools = List<Map<Text, Int>>()
  for section in plan.split_text("\n\n") {
    if not section.starts_with("Pool ") { continue }

    check_heading(book, section)
    var volumes = Map<Text, Int>()
    for row in rows_of(section) {
      [name, tag, pipette, leaves, short_by, _] = row else panic("not a portion: {row}")
      tube = book.tubes[name]
      volume = pipette.replace(".", "").to_int() else panic("not a volume: {pipette}")
      expect not volumes.has(name) and pipette == microliters(volume)
      expect volume % book.volume_step == 0
      expect (tag, leaves) == (tube.tag, microliters(tube.left - volume))
      expect short_by == (tube.target - tube.usable).with_commas()
      volumes[name] = volume
    }

    pools.push(volumes)
    expect section.starts_with("Pool {pools.size}: {microliters(volumes.values().sum())} µl. ")
  }

  pools
}

fn check_printouts(book: Notebook) {
  plan = output_of("plan")
  pools = printed_pools(book, plan)
  var sheet = "pool,sample,volume_ul\n"
  for at, pool in pools {
    expect not pool.is_empty() and book.allows(pool)
    for name, volume in pool { sheet.add("{at + 1},{name},{microliters(volume)}\n") }
  }

  expect output_of("plan --csv") == sheet

  shelved = book.tubes.keys().filter(name => book.tubes[name].is_shelved)
  (above, last_section) = plan.cut_text("\nShelved: ")
  expect last_section == if shelved.is_empty() { none } else { "{shelved.join(", ")}\n" }

  (_, afresh) = above.cut_text("Prepare afresh:")
  spent = afresh.map(section => rows_of(section).map(row => row[0])) else []
  status = output_of("status").lines().map(line => line.words().list().join(" "))
  var finished = 0, waiting = 0
  for name, tube in book.tubes {
    times_listed = pools.count(pool => pool.has(name)) + spent.count(each => each == name)
    line = status.first_where(each => each.starts_with("{name} ")) else panic("no {name}")
    totals = "{tube.usable.with_commas()} {tube.target.with_commas()} {microliters(tube.left)}"
    expect line.starts_with("{name} {tube.tag} {totals} ")
    if tube.is_shelved {
      expect times_listed == 0 and line.ends_with(" shelved")
    } else if tube.usable >= tube.target {
      finished += 1
      expect times_listed == 0 and line.ends_with(" finished")
    } else if tube.usable >= (tube.target * book.close_enough).ceil_div(100) {
      finished += 1
      expect times_listed == 0 and line.ends_with(" close enough")
    } else if book.is_in_sequencer(name) {
      waiting += 1
      expect times_listed == 0 and line.contains(" wait for ")
    } else {
      expect times_listed == 1
      expect line.ends_with(if spent.has(name) { " prepare afresh" } else { " sequence" })
    }
  }

  expect plan.starts_with(
    "{finished} finished, {pools.sum(pool => pool.size)} to sequence, "
      + "{waiting} waiting for counts, {spent.size} to prepare afresh"
      + if shelved.is_empty() { ".\n" } else { ", {shelved.size} shelved.\n" }
  )
}

test "whatever the lab does, the printouts agree with its notebook and keep the rules" (
  stocks: [Stock; 4],
  actions: [Action; 30],
) with scenarios {
  with_empty_folder(() => {
    var book = Notebook {}
    _ = output_of("init --run-reads 5000")
    for at, stock in stocks { carry_out(edit book, :list(Plant.all[at], stock)) }
    check_printouts(book)
    for action in actions {
      carry_out(edit book, action)
      check_printouts(book)
    }
  })
}

// One pool of oak, ash or both, which may follow a fresh library of oak.
data Round { doses: [Bool; 2], duplicates: [Bool; 2], is_oak_fresh: Bool, stays_waiting: Bool }

// The sessions above seldom count several runs of one library. Here the pools are recorded against
// the order of their names, and counted against the order of the pools.
test "whichever runs share libraries, withdrawing names just those to recount" (
  rounds: [Round; 3],
  withdrawn: [Positions; 3],
) with scenarios {
  runs: List<RunName> = [:third, :second, :first]
  stock = Stock { tag: :own, fill: :full, target: 30 }
  with_empty_folder(() => {
    var book = Notebook {}
    _ = output_of("init --run-reads 5000")
    for plant in Plant.all[..2] { carry_out(edit book, :list(plant, stock)) }
    for at, round in rounds {
      next = Positions(book.tubes["oak"].preparation + 1)
      if round.is_oak_fresh { carry_out(edit book, :reprep(:oak, next, stock)) }
      var doses: Doses = [none; 5]
      for plant, is_in in round.doses {
        if is_in { doses[plant] = :usual }
      }

      carry_out(edit book, :mix(runs[at], doses))
    }

    for at, round in reverse rounds {
      var readings = [Reading { usable: 5, duplicates: 0 }; 5]
      for plant, has_some in round.duplicates {
        if has_some { readings[plant].duplicates = 1 }
      }

      if not round.stays_waiting { carry_out(edit book, :count(runs[at], readings, false)) }
    }

    for choice in withdrawn { carry_out(edit book, :withdraw(runs[(choice - 1) % 3])) }
  })
}
