// Reads and writes the lab's CSV files.
import csv
import ./ledger { Counts }
import ./plan { Plan, Pool, Portion }
import ./tags { Tag }
import ./units { Name, PositiveReads, PositiveVolume, Reads, Volume }

pub type Problem =
  | no_rows
  | repeated_sample(line: Int, sample: Name)
  | volume_missing(sample: Name)
  | pool_missing(sample: Name)
  | several_pools
  | no_such_pool(Int)

pub Problem is Shown {
  fn text(self) -> Text {
    match self {
      :no_rows => "it lists no samples"
      :repeated_sample(line, sample) => "line {line}: {sample} is listed twice"
      :volume_missing(sample) => "{sample} has no volume_ul, though other samples do"
      :pool_missing(sample) => "{sample} has no pool, though other samples do"
      :several_pools => "it has several pools, so choose one with --pool"
      :no_such_pool(number) => "it has no pool {number}"
    }
  }
}

pub data SampleRow { sample: Name, tag: Tag, volume_ul: Volume, target_reads: PositiveReads }
SampleRow is csv.Csv

pub fn read_samples(text: Str) -> Map<Name, SampleRow> {
  read_by_sample<SampleRow>(text, row => row.sample)
}

pub data LibraryRow { sample: Name, preparation: Int, tag: Tag, volume_ul: Volume }
LibraryRow is csv.Csv

pub fn read_libraries(text: Str) -> Map<Name, LibraryRow> {
  read_by_sample<LibraryRow>(text, row => row.sample)
}

data VolumeRow { pool: Int?, sample: Name, volume_ul: PositiveVolume }
VolumeRow is csv.Csv

spec fn line_for(number: Int, portion: Portion) -> [u8] {
  csv.format_row(["{number}", portion.sample, "{portion.volume}"], 3, ',') + "\n"
}

spec fn lines_for(pools: [Pool]) -> [u8] {
  last = pools.last() else return []
  lines_for(pools[..pools.size - 1])
    + last.portions.flat_map(portion => line_for(pools.size, portion))
}

// Writes the plan's pools in the form that `read_volumes` reads.
pub fn write_pools(plan: Plan) -> Text {
  // Each portion has one line, under its own pool's number, and there are no others.
  claim result.bytes == "pool,sample,volume_ul\n".bytes + lines_for(plan.pools)

  var sheet = csv.Writer.for_programs(',', line_ending: :lf)
  sheet.write_row(["pool", "sample", "volume_ul"])
  for at, pool in plan.pools {
    invariant not sheet.escapes_formulas()
      and sheet.separator_byte() == ','
      and sheet.row_ending() == :lf
    invariant sheet.pending_text() == "pool,sample,volume_ul\n".bytes + lines_for(plan.pools[..at])

    spec earlier = sheet.pending_text()
    for done, portion in pool.portions {
      invariant not sheet.escapes_formulas()
        and sheet.separator_byte() == ','
        and sheet.row_ending() == :lf
      invariant sheet.pending_text()
        == earlier + pool.portions[..done].flat_map(each => line_for(at + 1, each))

      sheet.write_row(["{at + 1}", portion.sample, "{portion.volume}"])
    }
  }

  sheet.take_text()
}

// `pool` chooses one pool from a sheet that has several.
pub fn read_volumes(text: Str, pool: Int?) -> Map<Name, PositiveVolume> {
  rows = read_by_sample<VolumeRow>(text, row => row.sample, optional_columns: ["pool"])
  Map.of(rows_in_pool(rows.values(), pool), row => (row.sample, row.volume_ul))
}

fn rows_in_pool(rows: [VolumeRow], pool: Int?) -> List<VolumeRow> {
  // A row is left out only if it says that it's in another pool, and two pools are never merged.
  claim if succeeds {
    every row in rows {
      result.has(row) or (pool is not none and row.pool is not none and row.pool != pool)
    }
  }

  claim if succeeds {
    every row in result { rows.has(row) and row.pool == (pool else rows[0].pool) }
  }

  // A sheet is accepted if it's clear which rows are meant.
  claim if pool is none {
    succeeds == every row in rows { row.pool == rows[0].pool }
  }

  claim if pool is not none {
    succeeds
      == ((every row in rows { row.pool is not none }) and any row in rows { row.pool == pool })
  }

  if rows.any(row => row.pool is not none) {
    for row in rows {
      if row.pool is none { fail Problem.pool_missing(row.sample) }
    }
  }

  number = pool else {
    if rows.any(row => row.pool != rows[0].pool) { fail Problem.several_pools }
    return copy rows
  }

  chosen = rows.filter(row => row.pool == number)
  if chosen.is_empty() { fail Problem.no_such_pool(number) }
  chosen
}

data CountRow {
  sample: Name,
  volume_ul: PositiveVolume?,
  reads: Reads,
  duplicates: Reads,
  usable_reads: Reads,
} where duplicates + usable_reads <= reads, "duplicates and usable_reads add up to more than reads"

CountRow is csv.Csv

// `volumes` has either every sample or none of them.
pub data CountSheet { counts: Map<Name, Counts>, volumes: Map<Name, PositiveVolume> }

pub fn read_counts(text: Str) -> CountSheet {
  rows = read_by_sample<CountRow>(text, row => row.sample, optional_columns: ["volume_ul"])
  has_volumes = rows.any((_, row) => row.volume_ul is not none)
  var sheet = CountSheet { counts: Map(), volumes: Map() }
  for name, row in rows {
    sheet.counts[name] = Counts {
      reads: row.reads,
      duplicates: row.duplicates,
      usable: row.usable_reads,
    }

    if has_volumes {
      sheet.volumes[name] = row.volume_ul else fail Problem.volume_missing(name)
    }
  }

  sheet
}

fn read_by_sample<Row: csv.Csv + Owned>(
  text: Str,
  name_of: fn(Row) -> Name,
  optional_columns: [Str] = [],
) -> Map<Name, Row> {
  var reader = csv.named_reader(text, csv.guess_separator(text)), rows = Map<Name, Row>()
  reader.rename_columns(column => column.trim().lower_ascii())
  while reader.next() {
    // A spreadsheet saves a blank row as `,,`.
    if reader.row.all(cell => cell.is_blank()) { continue }

    row = reader.decode<Row>(csv.RecordOptions {
      trim_cells: true,
      allow_missing: optional_columns,
    })

    name = name_of(row)
    if rows.has(name) { fail Problem.repeated_sample(reader.line, name) }
    rows[name] = row
  }

  if rows.is_empty() { fail Problem.no_rows }
  rows
}
