import ./fixtures { run_header, samples_header }
import ./plan { Pool, Portion }

test "a spreadsheet's export is read despite its case, spaces, extra columns and blank rows" {
  text =
    "\u{feff}Plate\t Sample\tTAG\tvolume_ul\ttarget_reads\r\n1\toak \tacgt\t2.5\t90\r\n\t\t\t\t\r\n"
  rows = read_samples(text).values()
  expect rows.map(row => "{row.sample} {row.tag} {row.volume_ul} {row.target_reads}")
    == ["oak ACGT 2.50 90"]
}

test "a cell that's out of range is refused with its column" {
  (row, column) = each(
    (" ,ACGT,5,9", "sample"),
    ("\"a\nb\",ACGT,5,9", "sample"),
    ("oak,ACNT,5,9", "tag"),
    ("oak,ACGT,-1,9", "volume_ul"),
    ("oak,ACGT,1.005,9", "volume_ul"),
    ("oak,ACGT,5,0", "target_reads"),
    ("oak,ACGT,5,99999999999999999999", "target_reads"),
  )

  expect read_samples(samples_header + row) fails csv.RecordError { column, line: 2, .. }
}

test "a sheet with no rows is refused" {
  expect read_samples(each("", samples_header)) fails Problem.no_rows
}

test "a sample can't have more duplicates and usable reads than reads" {
  expect read_counts(run_header + "oak,2,10,4,6").counts["oak"].usable == 6
  expect read_counts(run_header + "oak,2,10,5,6") fails csv.RecordError { line: 2, .. }
}

test "volumes are given for every sample or for none" {
  expect read_counts(run_header + "oak,,9,0,9\nash,,9,0,9").volumes.is_empty()
  expect read_counts(run_header + "oak,,9,0,9\nash,2,9,0,9") fails Problem.volume_missing("oak")
}

test "a name that needs quoting survives the trip from a plan to a mix" {
  name: Name = each("a,b", `say "x"`, "a;b;c;d", "=1+1", "Zea mays × 2")
  pool = Pool { portions: [Portion { sample: name, volume: 1.25, share: 1.0 }], depth: 9 }
  expect read_volumes(write_pools(Plan { pools: [pool] }), none) == Map.of_pairs([(name, 1.25)])
}

// A sheet's cells are trimmed as they're read, so no sample's name begins or ends with a space.
type ListedName = Name where it == it.trim()

test "each pool reads back from the plan's CSV, whatever its names and volumes" (
  rows: List<(ListedName, Bool, PositiveVolume)>,
) {
  var pools = List<Pool>(), seen = Set<Name>()
  for (name, starts_pool, volume) in rows {
    if seen.has(name) { continue }
    seen.add(name)
    if starts_pool or pools.is_empty() { pools.push(Pool { portions: [], depth: 9 }) }
    pools[pools.size - 1].portions.push(Portion { sample: name, volume, share: 1.0 })
  }

  sheet = write_pools(Plan { pools })
  for at, pool in pools {
    expect read_volumes(sheet, at + 1).map((name, volume) => (name, Volume(volume)))
      == pool.portions.map(portion => (portion.sample, portion.volume))
  }
}
