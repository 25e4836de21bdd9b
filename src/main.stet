// corridor SITE --from EAST,NORTH --to EAST,NORTH --width METRES
// corridor SITE --lines FILE --width METRES
//
// Exits with 1 if no route was found, 2 for a mistake in the input, 3 if output was lost, and 4 if
// one of the user's lines is faulty.
import cli
import file_details
import io
import system
import ./frame { Metres }
import ./line_file { Drawn }
import ./options { Options }
import ./plan { NoRoute, Proposal }
import ./problem { Problem }
import ./report
import ./site { Site }
import ./study { Study }
import ./svg_map

type OutputLost { reason: Text }

// Returns whether any of the user's lines is faulty.
fn run(given: Options) -> Bool {
  // What's reported and drawn keeps the rules, under the options that were given.
  claim before report.text(land, lines, proposal) {
    study.is_right_offer(given, land, lines, proposal)
  }

  claim before svg_map.draw(land, width, lines, routes) {
    width == given.width.units and any proposal: Proposal? {
      study.is_right_offer(given, land, lines, proposal) and routes == plan.routes_of(proposal)
    }
  }

  // What's saved is that same offer.
  claim before line_file.text(grid, routes) {
    last Study.new(given, land, _) returned found
      and grid == land.frame
      and routes == plan.routes_of(found.proposal)
  }

  // The lines are the ones that were read, and each is rightly called sound or faulty.
  claim before report.text(land, lines, _) {
    last read_lines returned drawn and study.is_right_check(given, land, drawn, lines)
  }

  claim before svg_map.draw(land, _, lines, _) {
    last read_lines returned drawn and study.is_right_check(given, land, drawn, lines)
  }

  // The site that they're judged against is the one that was loaded.
  claim before report.text(land, _, _) { site.load returned land }
  claim before svg_map.draw(land, _, _, _) { site.load returned land }
  claim before site.load(_, road_percent) { road_percent == given.road_percent }

  (land, drawn) = guard_against_overwriting(given, () => read_inputs(given))
  Study { lines, proposal } = Study(given, land, drawn)
  routes = plan.routes_of(proposal)
  if given.map is some(map) {
    save(map.path(), svg_map.draw(land, given.width.units, lines, routes))
  }

  if given.save is some(file) { save(file.path(), line_file.text(land.frame, routes)) }
  text = report.text(land, lines, proposal)
  io.with_stdout(print => print(text)) catch e { fail OutputLost { reason: "{e}" } }
  if given.round is some(step) {
    for warning in report.unrounded_bends(land, step.units, routes) {
      io.print_error("corridor: {warning}")
    }
  }

  lines.any(own => own.standing is :faulty(_))
}

fn read_inputs(given: Options) -> (Site, List<Drawn>) {
  folder = given.site.path()
  land = site.load(input => io.read_text("{folder}/{input.file_name}"), given.road_percent)
  drawn = read_lines(given, land)
  (land, drawn)
}

fn read_lines(given: Options, land: Site) -> List<Drawn> {
  file = given.lines else return []
  line_file.parse(io.read_text(file.path()), land.frame) catch Problem(e) {
    fail Problem { message: "{file.text()}: {e.message}" }
  }
}

// Returns what `read` does, unless an output would overwrite an input or the other output.
fn guard_against_overwriting<T, E>(given: Options, read: fn() -> T fails E) -> T {
  // A mistake in --map is reported before any in the inputs. They haven't been read yet, so a path
  // that can't be followed may be an input's, and counts as a mistake in the input.
  if given.map is some(map) { refuse_input_as_output("--map", map.path(), given) }
  inputs = read()

  // The inputs have been read by now, so a path that can't be followed is an output's.
  file = given.save else return inputs
  {
    refuse_input_as_output("--save", file.path(), given)
    if given.map is some(map) and is_same_output(file.path(), map.path()) {
      fail Problem { message: "--save and --map would overwrite each other" }
    }
  } catch io.Error(e) {
    fail OutputLost { reason: e.unquoted() }
  }

  inputs
}

fn refuse_input_as_output(option: Str, output: Path, given: Options) {
  for input in site.Input.all {
    if io.is_same_file(output, "{given.site.path()}/{input.file_name}") {
      fail Problem { message: "{option} would overwrite {input.file_name}" }
    }
  }

  if given.lines is some(file) and io.is_same_file(output, file.path()) {
    fail Problem { message: "{option} would overwrite the --lines file" }
  }
}

// A save follows a link even if there's no file at its end yet.
fn is_same_output(first: Path, second: Path) -> Bool {
  if io.stat(first) is not none or io.stat(second) is not none {
    return io.is_same_file(first, second)
  }

  (one, other) = (file_details.resolve_link(first), file_details.resolve_link(second))
  io.is_within(one, other) and io.is_within(other, one)
}

fn save(path: Path, text: Str) {
  io.save_or_print(path, add => add(text)) catch e { fail OutputLost { reason: e.unquoted() } }
}

fn explain(failure: NoRoute) -> Text {
  match failure {
    :cut_off => "no route exists: forbidden ground lies all the way between the two ends"
    :not_found(spacing) =>
      "no route was found among points {frame.short(Metres.units(spacing))} m apart. "
        + "Try a smaller --width, --min-span or --spacing, or a larger --max-bend"
  }
}

// Prints the message on standard error, with any control characters escaped, and returns the code.
fn report_error(exit_code: u8, message: Str) -> u8 {
  io.report(exit_code, "corridor: {system.unquoted_line(message)}")
}

fn main() -> u8 {
  given = cli.read<Options>("corridor") catch e { return cli.report(e) }
  has_faulty_line = run(given) catch e {
    return match e {
      NoRoute(failure) => report_error(1, explain(failure))
      Problem(problem) => report_error(2, problem.message)
      io.Error(error) => report_error(2, error.unquoted())
      OutputLost(lost) => report_error(3, "the output is incomplete: {lost.reason}")
    }
  }

  if has_faulty_line { 4 } else { 0 }
}
