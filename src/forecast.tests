import ./fixtures { is_near, list_sample, renew, usual_settings }
import ./ledger { Counts }

type Place = Int where 0 <= it <= 19
type WellReads = Int where 0 <= it <= 50
type Quarters = Int where 0 <= it <= 4
type Fate = counted | counted_last | blank | withdrawn | waiting

// `kept` is how much of a well's reads are usable.
data Well { place: Place, reads: WellReads, kept: Quarters }

// A run, before which one sample is prepared afresh.
data Batch { afresh: Place, wells: [Well; 8], fate: Fate }

fn middle_of(values: [F64]) -> F64 {
  var rest = values.sorted_by(value => value)
  while rest.size > 2 { rest = copy rest[1..rest.size - 1] }
  if rest.is_empty() { 1.0 } else { rest.sum() / F64(rest.size) }
}

test "a library is typical for yields unless 8 are newer, and for losses however old it is" (
  batches: [Batch; 8],
) {
  names: List<Name> = List.filled_by(20, at => "s{at}")
  var ledger = Ledger(usual_settings)
  for name in names { list_sample(edit ledger, name, 1000) }

  var dates = Map<Name, Int>(), late = Map<Name, Map<Name, Counts>>()
  for date, batch in batches {
    afresh = names[batch.afresh]
    renew(edit ledger, afresh)
    _ = dates.swap_remove(afresh)

    // The wells are moved along by the date, so that most runs have some new libraries.
    counts = Map.of(batch.wells, well => {
      reads = if batch.fate is :blank { 0 } else { well.reads }
      (
        names[(well.place + 3 * date) % 20],
        Counts { reads: 4 * reads, duplicates: 0, usable: well.kept * reads },
      )
    })

    run: Name = "run {date}"
    ledger.mix(run, Map.of(counts.keys(), name => (name, 1)))
    match batch.fate {
      :counted | :blank | :withdrawn => ledger.add_counts(run, counts)
      :counted_last => late[run] = counts
      :waiting => {}
    }

    if batch.fate is :withdrawn { ledger.withdraw(run) }
    if batch.fate is :counted | :counted_last and counts.any((_, each) => each.reads > 0) {
      for name, _ in counts { _ = dates.get_or_insert(name, date) }
    }
  }

  for run, counts in late { ledger.add_counts(run, counts) }

  forecast = Forecast(ledger)
  shares = Map.of(names, name => (name, repeats.history(ledger, name).usable_share()))
  working = names.filter(name => shares[name] > 0.0)
  typical = working.filter(name => working.count(other => dates[other] > dates[name]) < 8)
  expect is_near(
    forecast.typical_yield,
    middle_of(typical.map(name => forecast.yields[name].reads_per_ul)),
  )
  expect is_near(
    forecast.typical_usable_yield,
    middle_of(typical.map(name => forecast.yields[name].reads_per_ul * shares[name])),
  )
  expect is_near(forecast.typical_usable_share, middle_of(working.map(name => shares[name])))
}
