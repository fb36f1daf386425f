// The command line, and the files that it reads and writes.
import cli
import io
import system
import ./flood { Flood }
import ./houses { Forecast }
import ./marks { Mark }
import ./picture
import ./plain { Height, Plain }
import ./poster
import ./report
import ./survey

// Shows what each mark on a river gauge means for the plain around it.
type Command =
  | levels(survey: cli.File)  // print the lowest river level that wets each cell
  | houses(survey: cli.File)  // list when each house loses its path, and when its floor gets wet
  | maps(survey: cli.File, levels: Levels, Destination)  // save a depth map for each river level
  | gauge(survey: cli.File, PosterOptions)  // list what happens at each mark on the gauge

type Levels = List<Height> where it.size > 0

data Destination {
  out: cli.File,  // the folder to save in, as depth-LEVEL.svg
}

data PosterOptions {
  out: cli.File?,  // a folder to save a poster in, as gauge.svg
}

Command is cli.Cli
Destination is cli.Cli { out as "-o --out FOLDER" }
PosterOptions is cli.Cli { out as "-o --out FOLDER" }

// The ways that a run can fail. Each one holds the message for the user.
type Failure = bad_survey(Text) | read_failed(Text) | write_failed(Text)

fn read_plain(file: cli.File) -> Plain {
  text = io.read_text(file.path()) catch e { fail Failure.read_failed("{e}") }
  survey.parse(text) catch mistake {
    place = if mistake.line is some(line) { "{file.text()}:{line}" } else { "{file.text()}" }
    fail Failure.bad_survey("{place}: {mistake.message}")
  }
}

fn print(text: Str) {
  io.with_stdout(add => add(text)) catch e {
    fail Failure.write_failed("the output is incomplete: {e.text()}")
  }
}

fn map_path(folder: Path, level: Height) -> Path { "{folder}/depth-{level}.svg" }

fn save_maps(forecast: Forecast, levels: [Height], folder: Path, survey_path: Path) {
  io.make_folders(folder)
  for level in levels {
    if io.is_same_file(survey_path, map_path(folder, level)) {
      fail Failure.write_failed("the map for {level} cm would replace the survey")
    }
  }

  for level in Set.of(levels) {
    io.save(map_path(folder, level), picture.depth_map(forecast, level))
  }
}

fn save_poster(forecast: Forecast, found: [Mark], folder: Path, survey_path: Path) {
  io.make_folders(folder)
  path: Path = "{folder}/gauge.svg"
  if io.is_same_file(survey_path, path) {
    fail Failure.write_failed("the poster would replace the survey")
  }

  io.save(path, poster.draw(forecast, found))
}

fn run(command: Command) {
  match command {
    :levels(file) => print(report.levels(Flood.of(read_plain(file))))
    :houses(file) => print(report.house_list(Forecast.of(read_plain(file)).outlooks))
    :maps(file, levels, destination) => {
      forecast = Forecast.of(read_plain(file))
      save_maps(forecast, levels, destination.out.path(), file.path()) catch io.Error(e) {
        fail Failure.write_failed("{e}")
      }
    }
    :gauge(file, options) => {
      forecast = Forecast.of(read_plain(file))
      found = marks.find(forecast)

      // The poster comes first, so that it's saved even if the list's reader goes away.
      if options.out is some(folder) {
        save_poster(forecast, found, folder.path(), file.path()) catch io.Error(e) {
          fail Failure.write_failed("{e}")
        }
      }

      print(report.mark_list(forecast, found))
    }
  }
}

// Prints the message on standard error, with any control characters escaped, and returns the code.
fn report_error(exit_code: u8, message: Str) -> u8 {
  io.report(exit_code, "floodwater: {system.unquoted_line(message)}")
}

fn main() -> u8 {
  command = cli.read<Command>("floodwater") catch e { return cli.report(e) }
  run(command) catch failure {
    return match failure {
      :bad_survey(message) => report_error(1, message)
      :read_failed(message) => report_error(2, message)
      :write_failed(message) => report_error(3, message)
    }
  }

  0
}
