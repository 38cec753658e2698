// A plain model of the lab's records, written from the spec, which shares no code with the program.
// Each change returns whether the program has to accept it. Volumes are in hundredths of a µl.

pub data Tube {
  tag: Text,
  left: Int,
  target: Int,
  preparation: Int = 1,
  usable: Int = 0,
  is_shelved: Bool = false,
}

pub data Tally { usable: Int, duplicates: Int }

// `tallies` is empty unless the run's reads count.
pub data Page {
  volumes: Map<Text, Int>,
  preparations: Map<Text, Int>,
  tallies: Map<Text, Tally> = Map(),
  is_withdrawn: Bool = false,
}

pub data Notebook {
  min_volume: Int = 100,
  min_distance: Int = 3,
  margin: Int = 0,
  close_enough: Int = 100,
  volume_step: Int = 1,
  tubes: Map<Text, Tube> = Map(),
  runs: Map<Text, Page> = Map(),
}

pub fn microliters(hundredths: Int) -> Text {
  "{hundredths / 100}.{(hundredths % 100).zero_pad(2)}"
}

// All of the tags here have a single index, of one length.
fn differences(one: Str, other: Str) -> Int {
  var count = 0
  for at, base in one.bytes {
    if base != other.bytes[at] { count += 1 }
  }

  count
}

pub fn Notebook.allows(self, volumes: Map<Text, Int>) -> Bool {
  for name, volume in volumes {
    tube = @tubes.get(name) else return false
    if volume < @min_volume or volume > tube.left { return false }
  }

  volumes.all(
    (one, _) => volumes.all(
      (other, _) => one == other or differences(@tubes[one].tag, @tubes[other].tag) >= @min_distance
    )
  )
}

pub fn Notebook.is_in_sequencer(self, name: Str) -> Bool {
  @runs.any(
    (_, page) => page.volumes.has(name) and page.tallies.is_empty() and not page.is_withdrawn
  )
}

pub fn Notebook.list(edit self, name: Str, tube: Tube) -> Bool {
  if @tubes.has(name) { return false }
  @tubes[name] = tube
  true
}

pub fn Notebook.reprep(edit self, name: Str, preparation: Int, tag: Str, left: Int) -> Bool {
  was = @tubes.get(name) else return false
  if preparation != was.preparation + 1 { return false }
  @tubes[name] = Tube { ..was, preparation, tag, left }
  true
}

pub fn Notebook.shelve(edit self, names: [Text], is_shelved: Bool) -> Bool {
  if Set.of(names).size != names.size { return false }
  if not names.all(name => @tubes.get(name)?.is_shelved == not is_shelved) { return false }
  for name in names { @tubes[name].is_shelved = is_shelved }
  true
}

// None of the runs here has a space inside its name.
pub fn Notebook.knows_run(self, run: Str) -> Bool {
  @runs.any((name, _) => name.replace(" ", "").upper_ascii() == run.replace(" ", "").upper_ascii())
}

pub fn Notebook.mix(edit self, run: Str, volumes: Map<Text, Int>) -> Bool {
  if @knows_run(run) or not @allows(volumes) { return false }
  for name, volume in volumes { @tubes[name].left -= volume }
  @runs[run] = Page {
    volumes,
    preparations: Map.of(volumes.keys(), name => (name, @tubes[name].preparation)),
  }

  true
}

pub fn Notebook.count(edit self, run: Str, tallies: Map<Text, Tally>) -> Bool {
  page = @runs.get(run) else return false
  if not page.tallies.is_empty() { return false }
  if tallies.keys().sorted() != page.volumes.keys().sorted() { return false }
  for name, tally in tallies { @tubes[name].usable += tally.usable }
  @runs[run] = Page { ..page, tallies, is_withdrawn: false }
  true
}

pub fn Notebook.mix_and_count(
  edit self,
  run: Str,
  volumes: Map<Text, Int>,
  tallies: Map<Text, Tally>,
) -> Bool {
  if @runs.get(run) is some(page) { return page.volumes == volumes and @count(run, tallies) }
  @mix(run, volumes) and @count(run, tallies)
}

// The runs that the lab has to be told to recount, if it withdraws this one.
pub fn Notebook.to_recount(self, run: Str) -> List<Text> {
  var read = Set<(Text, Int)>(), names = List<Text>()
  for name, page in @runs {
    if page.tallies.any(
      (sample, tally) => tally.duplicates > 0 and read.has((sample, page.preparations[sample]))
    ) {
      names.push(name)
    }

    if name == run {
      for sample, _ in page.tallies { read.add((sample, page.preparations[sample])) }
    }
  }

  names
}

pub fn Notebook.withdraw(edit self, run: Str) -> Bool {
  page = @runs.get(run) else return false
  if page.is_withdrawn { return false }
  for name, tally in page.tallies { @tubes[name].usable -= tally.usable }
  @runs[run] = Page { ..page, tallies: Map(), is_withdrawn: true }
  true
}
