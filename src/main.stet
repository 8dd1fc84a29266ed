// The command: reads a study, runs the experiment, and writes what came of it.
import cli
import io
import system
import ./crust { Crust, LumpSize, Lumps, RandomLumps, Strength }
import ./experiment
import ./map
import ./placed_lumps { PlacedLumps }
import ./plot { Exaggeration }
import ./study { Study }
import ./tables
import ./waves { ByWave }

// Maps how far hidden lumps in the crust pull earthquake locations off, and prints the errors.
data Options {
  study: cli.File,                 // the model, the stations, any lumps and the grid of true events
  strength: Strength,              // the most that a velocity is perturbed, in percent
  map: cli.File,                   // where to save the map, as PPM
  seed: u64 = 1,                   // chooses the random lumps
  lump_size: LumpSize = 40.0,      // roughly the distance from one fast lump to the next
  exaggerate: Exaggeration = 1.0,  // draw arrows this many times their real length
  picks: cli.File?,                // save the arrival times as CSV
  s_strength: Strength?,           // the same as --strength, for S, and equal to it by default
  p_only: Bool,                    // leave out everything about S
  placed_only: Bool,               // leave out the random lumps
}

Options is cli.Cli {
  study as "STUDY",
  strength as "--strength PERCENT",
  lump_size as "--lump-size KM",
  s_strength as "--s-strength PERCENT"
}

// Each holds the message for the user.
type Failure = bad_input(Text) | write_failed(Text)

fn read_study(file: cli.File) -> Study {
  text = io.read_text(file.path()) catch e { fail Failure.bad_input(e.unquoted()) }
  study.parse(text) catch e {
    place = if e.line is some(line) { "{file}:{line}" } else { "{file}" }
    fail Failure.bad_input("{place}: {e.message}")
  }
}

fn refuse_same_file(output: cli.File, other: cli.File) {
  is_same = io.is_same_file(output.path(), other.path()) catch e {
    fail Failure.write_failed(e.unquoted())
  }

  if is_same { fail Failure.bad_input("{output} would overwrite {other}") }
}

fn is_table_file(path: Path) -> Bool {
  io.stat(path)?.kind == :file and io.is_same_file(path, "/dev/stdout")
}

// Saving replaces a file, so a table that's then printed to the old one would be lost. The names of
// standard output itself are printed to, and not replaced.
fn refuse_table_file(output: cli.File) {
  if "{output}" is "/dev/stdout" | "/dev/fd/1" { return }
  is_replaced = is_table_file(output.path()) catch e { fail Failure.write_failed(e.unquoted()) }
  if is_replaced { fail Failure.bad_input("{output} would overwrite the table") }
}

// Prints if there's no path.
fn write(path: Path?, contents: [u8]) {
  io.save_or_print(path, add => add(contents)) catch e { fail Failure.write_failed(e.unquoted()) }
}

fn crusts_for(given: Study, options: Options) -> ByWave<Crust> {
  models = given.models
  if options.s_strength is not none and not models.has_s() {
    fail Failure.bad_input("--s-strength needs a study with S velocities")
  }

  if options.placed_only and given.lumps.is_empty() {
    fail Failure.bad_input("--placed-only needs a study with a `lump` line")
  }

  random: RandomLumps? = if options.placed_only {
    none
  } else {
    RandomLumps { size: options.lump_size, seed: options.seed }
  }

  lumps = Lumps {
    strength: options.strength,
    random,
    placed: PlacedLumps(placed_lumps.combine(given.lumps)),
  }

  s_lumps = Lumps { ..lumps, strength: options.s_strength else options.strength }
  ByWave {
    p: Crust { model: models.p, lumps },
    s: if options.p_only { none } else { models.s.map(model => Crust { model, lumps: s_lumps }) },
  }
}

fn run(options: Options) {
  // The bounds on a velocity are those of the strength that was asked for, and of the study's
  // model.
  claim before experiment.run(crusts, _, _) {
    crusts.p.lumps.strength == options.strength
      and any read_study(_) returned loaded { identical(crusts.p.model, loaded.models.p) }
  }

  // So are those of S, which is in use if the study has it and there's no --p-only.
  claim before experiment.run(crusts, _, _) {
    any read_study(_) returned loaded {
      if crusts.s is some(s) {
        not options.p_only
          and s.lumps.strength == (options.s_strength else options.strength)
          and loaded.models.s is some(model)
          and identical(s.model, model)
      } else {
        options.p_only or loaded.models.s is none
      }
    }
  }

  // Both waves meet the random lumps that were asked for, whatever was said about S.
  claim before experiment.run(crusts, _, _) {
    (crusts.p.lumps.random is none) == options.placed_only
      and (if crusts.p.lumps.random is some(random) {
        random.seed == options.seed and identical(random.size, options.lump_size)
      })
      and if crusts.s is some(s) { identical(s.lumps.random, crusts.p.lumps.random) }
  }

  // They meet the study's placed lumps too.
  claim before experiment.run(crusts, _, _) {
    any read_study(_) returned loaded {
      identical(crusts.p.lumps.placed.list, placed_lumps.combine(loaded.lumps))
        and if crusts.s is some(s) { identical(s.lumps.placed, crusts.p.lumps.placed) }
    }
  }

  // It gets all of the study's stations, its ranges, and every event on its grid.
  claim before experiment.run(_, network, truths) {
    any read_study(_) returned loaded {
      identical(network, loaded.network) and identical(truths, loaded.grid.events()[..])
    }
  }

  given = read_study(options.study)
  crusts = crusts_for(given, options)
  refuse_same_file(options.map, options.study)
  refuse_table_file(options.map)
  if options.picks is some(file) {
    refuse_same_file(file, options.study)
    refuse_same_file(file, options.map)
    refuse_table_file(file)
  }

  events = experiment.run(crusts, given.network, given.grid.events())

  write(options.map.path(), map.draw(given, crusts, events, options.exaggerate).ppm())
  if options.picks is some(file) {
    refuse_same_file(file, options.map)  // The first test passes if neither exists yet.
    write(file.path(), tables.picks(given.network.stations, events, crusts.has_s()))
  }

  write(none, tables.errors(events, crusts.has_s()))
  io.print_error(tables.summary(events))
}

fn report(exit_code: u8, message: Str) -> u8 {
  io.report(exit_code, "mislocate: {system.unquoted_line(message)}")
}

fn main() -> u8 {
  options = cli.read<Options>("mislocate") catch e { return cli.report(e) }
  run(options) catch failure {
    return match failure {
      :bad_input(message) => report(2, message)
      :write_failed(message) => report(3, message)
    }
  }

  0
}
