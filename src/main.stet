// coaxcut [FILE]
//
// Reads a job from the file, or from standard input, and says where to cut the coax.
import cli
import io
import system
import ./hyperbolic { BadAnswer }
import ./job_file { JobFile }
import ./line { ImpossibleAdmittance }
import ./mistake { Mistake }
import ./report
import ./screening
import ./search { Answer }

// Nothing gets a value from C except through the function that checks it.
claim never uses hyperbolic.Libm except [hyperbolic.tanh_each]

// Finds a coax stub that matches an antenna across a band. The file has lines such as
//
//   target 2.0
//   tolerance 10 mm
//   heat-limit 3 dB
//   cable RG-58 12.5 m 50 ohm 0.66 vf 4.6 dB/100m at 10 MHz
//   reading 7.100 MHz 32.5 -41
//   sweep vertical.s1p
//   band 7.000 to 7.200 MHz
//   lead 2.4 m 50 ohm 0.66 vf 4.6 dB/100m at 10 MHz
//
// A reading gives the resistance and then the reactance at the antenna, in ohms. A sweep is a
// one-port Touchstone file of more readings. With no band line, the band is all that was measured.
// A lead is coax that you measured through, and is taken out of every reading.
data Options { file: cli.File? }

Options is cli.Cli { file as "FILE" }

table Exit      | code: u8 {
  target_met    | 0
  target_missed | 1
  bad_input     | 2
  bad_value     | 3
  output_lost   | 4
}

type Failure { exit: Exit, message: Text }

// The job is her own, so it may name a sweep anywhere, as the command line could.
fn load_sweep(job_file: cli.File?, name: Str) -> List<u8> {
  folder: system.Setting = job_file?.setting().parent_folder() else "."
  io.read("{folder.join_path(system.any_setting(name))}") catch e {
    fail Mistake { message: "{e.reason}" }
  }
}

fn read_job_file(file: cli.File?) -> JobFile {
  bytes = io.reader_or_stdin(file?.path()).read_all() catch e { fail Mistake { message: "{e}" } }
  text = bytes.utf8() else fail Mistake { message: "the job isn't UTF-8 text" }
  JobFile.read(text.trim_prefix("\u{feff}"), name => load_sweep(file, name))
}

fn print(text: Str) {
  io.with_stdout(add => add(text)) catch e {
    fail Failure { exit: :output_lost, message: "the output is incomplete: {e}" }
  }
}

fn run(options: Options) -> Exit {
  claim if succeeds and result == :target_met { report.is_target_met returned true }
  claim if succeeds and result != :target_met { report.is_target_met returned false }

  written = read_job_file(options.file)
  for rejected in screening.rejected(written) { print(report.rejection(rejected)) }
  asked = screening.screened(written)
  Answer { on, matches } = search.answer(asked)
  print(report.advice(on, matches))
  if report.is_target_met(on, matches) { :target_met } else { :target_missed }
}

fn complain(exit: Exit, message: Str) -> u8 {
  io.report(exit.code, "coaxcut: {system.unquoted_line(message)}")
}

fn main() -> u8 {
  options = cli.read<Options>("coaxcut") catch e { return cli.report(e) }
  exit = run(options) catch e {
    return match e {
      Mistake(mistake) => complain(:bad_input, mistake.message)
      BadAnswer(bad) => complain(:bad_value, "{bad.explained()}, so there's no advice")
      ImpossibleAdmittance(bad) => complain(:bad_value, "{bad.explained()}, so there's no advice")
      Failure(failure) => complain(failure.exit, failure.message)
    }
  }

  exit.code
}
