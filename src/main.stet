import big
import cli
import io
import system
import ./forms { Findings, Form }
import ./geometry { Positive }
import ./inputs { BadInput, Exposure, Instrument, Setup }
import ./report
import ./series
import ./tables { Frame }
import ./tally { Detail }
import ./timeline

// Corrects X-ray ring images of cooling cocoa butter, and follows its crystal forms.
data Options {
  setup: cli.File,                 // JSON with the geometry, the bins and the rings' width
  mask: cli.File?,                 // leave out the pixels that aren't 0 in this image
  background: cli.File?,           // subtract this image of the empty sample holder
  background_exposure: Positive?,  // how long the background was exposed
  command: Command,
}
  where (background is none) == (background_exposure is none),
    "--background and --background-exposure go together"

type Command =
  | timeline(folder: cli.File, TimelineOptions)  // follow the images in FOLDER/series.csv
  | profile(image: cli.File, ProfileOptions)     // print one image's profile, as CSV

data TimelineOptions {
  rings: cli.File,     // CSV with each form's reference rings
  csv: Bool,           // print CSV instead of a table
  fit: Bool,           // fit each form's whole pattern, which needs its rings' areas
  ignore: List<Text>,  // fit this pattern, such as sugar's, but never show it
  bridge: Images?,     // don't let a form disappear for a gap of up to N images
} where fit or ignore.is_empty(), "--ignore needs --fit"

type Images = big.Integer where it.sign() > 0, "must be 1 or more"

data ProfileOptions {
  exposure: Positive,  // how long the image was exposed
}

Options is cli.Cli {
  background_exposure as "--background-exposure SECONDS", command as "COMMAND"
}

TimelineOptions is cli.Cli { ignore as "--ignore NAME", bridge as "--bridge N" }
ProfileOptions is cli.Cli { exposure as "--exposure SECONDS" }

// Nothing is printed until the whole run has succeeded, apart from the command line's help.
claim before io.write_stdout(_) { run returned _ and not io.write_stdout called }
claim never uses Stdout except [io.write_stdout, cli.read, cli.report]

fn main() -> u8 {
  options = cli.read<Options>("cocoa-rings") catch e { return cli.report(e) }
  io.write_stdout(run(options)) catch e {
    message: Text = match e {
      BadInput(input) => "{input.file}: {input.reason}"
      io.Error(error) => "{error.unquoted()}"
    }

    return io.report(1, "cocoa-rings: {system.unquoted_line(message)}")
  }

  0
}

// Returns the whole output, so that a run that fails prints none of it.
fn run(options: Options) -> Text {
  // No image that was refused is passed over.
  claim if succeeds { inputs.read_profile never failed }

  setup = inputs.read_setup(options.setup.path())
  match options.command {
    :timeline(folder, timeline_options) =>
      run_timeline(options, setup, folder.path(), timeline_options)
    :profile(image, profile_options) => {
      exposure = Exposure { image: image.path(), seconds: profile_options.exposure }
      details = List.filled(setup.profile.bins, Detail.full)
      detector =
        instrument_of(options, setup, exposure.image).detector(details, needs_totals: false)
      gathered = inputs.read_profile(detector, exposure) else panic("no bin is skipped")
      report.profile_csv(gathered.profile, setup.geometry)
    }
  }
}

fn run_timeline(options: Options, setup: Setup, folder: Path, chosen: TimelineOptions) -> Text {
  if chosen.fit {
    patterns = inputs.read_patterns(chosen.rings.path(), setup, chosen.ignore)
    Run { frames, exposures, instrument } = read_run(options, setup, folder)
    findings = series.fit(instrument, exposures, patterns)
    timeline_text(chosen, frames, findings, patterns.map(pattern => pattern.form()))
  } else {
    references = inputs.read_forms(chosen.rings.path())
    Run { frames, exposures, instrument } = read_run(options, setup, folder)
    findings = series.identify(instrument, exposures, references)
    timeline_text(chosen, frames, findings, references)
  }
}

// A series of images, with an exposure for each frame.
data Run { frames: List<Frame>, exposures: List<Exposure>, instrument: Instrument }

fn read_run(options: Options, setup: Setup, folder: Path) -> Run {
  frames = inputs.read_series(folder)
  exposures = frames.map(frame => inputs.exposure_of(frame, folder))
  Run { frames, instrument: instrument_of(options, setup, exposures[0].image), exposures }
}

fn timeline_text(
  chosen: TimelineOptions,
  frames: [Frame],
  findings: [Findings],
  references: [Form],
) -> Text {
  entries = timeline.follow(frames, findings, bridge_of(chosen))
  if chosen.csv { return report.timeline_csv(entries, references) }
  report.timeline_table(entries, references)
}

// No gap is too long for an Int, so any larger N bridges just what the largest Int does.
fn bridge_of(chosen: TimelineOptions) -> Int {
  images = chosen.bridge else return 0
  images.to_int() else Int.max_value()
}

fn instrument_of(options: Options, setup: Setup, first_image: Path) -> Instrument {
  Instrument { setup, first_image, mask: options.mask?.path(), background: background_of(options) }
}

fn background_of(options: Options) -> Exposure? {
  Exposure { image: (try options.background).path(), seconds: try options.background_exposure }
}
