// Reads the lab's CSV files.
import csv
import ./tags { Tag }
import ./units { Name, PositiveReads, PositiveVolume, Volume }

pub type Problem = no_rows | repeated_sample(line: Int, sample: Name)

pub Problem is Shown {
  fn text(self) -> Text {
    match self {
      :no_rows => "it lists no samples"
      :repeated_sample(line, sample) => "line {line}: {sample} is listed twice"
    }
  }
}

pub data SampleRow { sample: Name, tag: Tag, volume_ul: Volume, target_reads: PositiveReads }
SampleRow is csv.Csv

pub fn read_samples(text: Str) -> Map<Name, SampleRow> {
  read_by_sample<SampleRow>(text, row => row.sample)
}

data VolumeRow { sample: Name, volume_ul: PositiveVolume }
VolumeRow is csv.Csv

pub fn read_volumes(text: Str) -> Map<Name, PositiveVolume> {
  rows = read_by_sample<VolumeRow>(text, row => row.sample)
  Map.of(rows.values(), row => (row.sample, row.volume_ul))
}

fn read_by_sample<Row: csv.Csv + Owned>(text: Str, name_of: fn(Row) -> Name) -> Map<Name, Row> {
  var reader = csv.named_reader(text, csv.guess_separator(text)), rows = Map<Name, Row>()
  reader.rename_columns(column => column.trim().lower_ascii())
  while reader.next() {
    // A spreadsheet saves a blank row as `,,`.
    if reader.row.all(cell => cell.is_blank()) { continue }

    row = reader.decode<Row>(csv.RecordOptions { trim_cells: true })
    name = name_of(row)
    if rows.has(name) { fail Problem.repeated_sample(reader.line, name) }
    rows[name] = row
  }

  if rows.is_empty() { fail Problem.no_rows }
  rows
}
