// Checks that each call's work grows as the spec says, including work that makes no comparisons.
// `stet eval --cost` counts it, and gives the same count on every run. The jobs are in
// tests/work.tests.

import exec
import json { Json }

data Report is Json { lines: List<Line> }
data Line is Json { cases: List<Case>, is_complete: Bool }
data Case is Json { choices: List<Text>, ending: Text, work: Int }

data Job { name: Text, work: Int }
data NotCounted { line: Text }

fn evaluate(line: Str) -> List<Case> {
  output =
    exec.output("stet eval tests/work.tests --cost --json {exec.any_argument(line)}", timeout: 5m)
  [result] = json.decode<Report>(output).lines else fail NotCounted { line }
  has_run = not result.cases.is_empty() and result.cases.all(case => case.ending == "finished")
  if not (result.is_complete and has_run) { fail NotCounted { line } }
  result.cases
}

// Returns the work of each job that some choices make, apart from setting it up.
fn measure(function: Str, choices: Str, size: Int) -> List<Job> {
  arguments = "{choices}, {size}"
  totals = evaluate("{function}({arguments}, true)")
  setups = evaluate("{function}({arguments}, false)")
  List.filled_by(totals.size, index => Job {
    name: totals[index].choices.join(" "),
    work: totals[index].work - setups[index].work,
  })
}

// Whether the work of every job grows by at most a factor, from one size to another.
fn keeps_to(factor: F64, function: Str, choices: Str, small: Int, large: Int) -> Bool {
  smalls = measure(function, choices, small)
  are_within(factor, measure(function, choices, large), index => smalls[index].work)
}

// Whether each job does at most a multiple of some other work, which `base` gives for its index.
fn are_within(factor: F64, jobs: [Job], base: fn(Int) -> Int) -> Bool {
  var are_all_within = true
  for index, job in jobs {
    growth = F64(job.work) / F64(base(index))
    Console.print("{job.name}: {growth.to_fixed(2)} times the work, of at most {factor}")
    if not (0.0 < growth <= factor) {
      Log.line("too much work: {job.name}")
      are_all_within = false
    }
  }

  are_all_within
}

fn main() -> u8 {
  // The root gains a second level of branches, and a wider one. Linear work would grow 64 times.
  are_calls_logarithmic =
    keeps_to(3.0, "run_job", "each(Collection.all), :calls(each(Call.all))", 1 << 12, 1 << 18)
  are_totals_logarithmic =
    keeps_to(3.0, "run_questions", "each(Weighted.all), each(questions)", 1 << 12, 1 << 18)

  // The small collection has no root to go back to. In the large one, doing that between leaves may
  // add half to the work for each entry, but doing it at every step would add far more.
  are_walks_linear = keeps_to(
    4096.0 * 1.5,
    "run_job",
    "each(Collection.all), :walk(each(Walk.all))",
    1 << 6,
    1 << 18,
  )

  // The logarithm doubles, and the work for each entry may only grow by a tenth.
  are_loads_linear = keeps_to(
    1024.0 * 1.1,
    "run_job",
    "each(Collection.all), :load(each(Load.all))",
    1 << 10,
    1 << 20,
  )

  // A key that has no float can't hold a NaN, so the part that doesn't decide its order isn't read.
  are_tails_free = keeps_to(1.1, "run_tails", "each(Tail.all), each(comparators)", 1, 1000)

  // If keys can hold a NaN, each comparator does little more than read one of the two.
  one_reading = measure("run_floats", ":one_reading", 1000)[0].work
  is_one_key_read =
    are_within(1.1, measure("run_floats", "each(comparators)", 1000), _ => one_reading)
  u8(
    not (are_calls_logarithmic
      and are_totals_logarithmic
      and are_walks_linear
      and are_loads_linear
      and are_tails_free
      and is_one_key_read)
  )
}
