// The reasons for refusing a change to the records, and how each is worded.
import ./units { Name, Volume }

pub type Refusal =
  | sample_exists(Name)
  | unknown_sample(Name)
  | named_twice(Name)
  | already_shelved(Name)
  | not_shelved(Name)
  | other_preparation(sample: Name, expected: Int)
  | run_exists(Name)
  | run_retyped(recorded: Name, given: Name)
  | unknown_run(Name)
  | already_counted(run: Name)
  | already_withdrawn(run: Name)
  | not_in_pool(run: Name, sample: Name)
  | counts_missing(run: Name, sample: Name)
  | other_volume(run: Name, sample: Name, mixed: Volume)
  | below_minimum(sample: Name, volume: Volume, minimum: Volume)
  | overdrawn(sample: Name, volume: Volume, left: Volume)
  | tags_too_close(first: Name, second: Name, distance: Int, required: Int)

pub Refusal is Shown {
  fn text(self) -> Text {
    match self {
      :sample_exists(sample) => "there is already a sample called {sample}"
      :unknown_sample(sample) => "there is no sample called {sample}"
      :named_twice(sample) => "{sample} is named twice"
      :already_shelved(sample) => "{sample} is already shelved"
      :not_shelved(sample) => "{sample} isn't shelved"
      :other_preparation(sample, expected) =>
        "the next preparation of {sample} is number {expected}"
      :run_exists(run) => "there is already a run called {run}"
      :run_retyped(recorded, given) => "there is already a run called \"{recorded}\", "
        + "and \"{given}\" differs only in capitals or spaces"
      :unknown_run(run) => "no pool has been recorded for {run}"
      :already_counted(run) => "the reads of {run} have already been added"
      :already_withdrawn(run) => "{run} has already been withdrawn"
      :not_in_pool(run, sample) => "{sample} wasn't in the pool for {run}"
      :counts_missing(run, sample) => "{sample} was in the pool for {run}, but has no counts"
      :other_volume(run, sample, mixed) =>
        "the pool for {run} was recorded with {mixed} µl of {sample}"
      :below_minimum(sample, volume, minimum) =>
        "{volume} µl of {sample} is below the pipette's minimum of {minimum} µl"
      :overdrawn(sample, volume, left) =>
        "{volume} µl of {sample} is more than the {left} µl left in its tube"
      :tags_too_close(first, second, distance, required) =>
        "the tags of {first} and {second} differ in {distance.with_noun("position")}, "
          + "and a pool needs {required}"
    }
  }
}
