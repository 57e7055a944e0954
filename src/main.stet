import cli
import io
import system
import ./guides
import ./job
import ./plan
import ./report

// Designs a sloping mortar bed over an uneven shower floor, and compares drains for it.
// Exits with 1 if every drain is rejected, and with 2 if the job can't be read.
data Options {
  job_file: cli.FileOrDash,  // a JSON file of measurements and drains, or - for standard input
  guide_spacing: guides.Spacing = 300,  // millimeters between guide points
}

Options is cli.Cli { job_file as "JOB", guide_spacing as "--guide-spacing MM" }

fn read_job(file: cli.FileOrDash) -> job.Job {
  source = io.reader_or_stdin(file.path()).read_all()
  job.read(source.utf8() else fail job.InvalidJob { message: "the job isn't UTF-8 text" })
}

fn report_error(exit_code: u8, message: Str) -> u8 {
  io.report(exit_code, "shower-slope: {system.unquoted_line(message)}")
}

fn main() -> u8 {
  options = cli.read<Options>("shower-slope") catch e { return cli.report(e) }
  shower = read_job(options.job_file) catch e {
    return match e {
      io.Error(error) => report_error(2, "{error}")
      job.InvalidJob(invalid) => report_error(2, invalid.message)
    }
  }

  candidates = plan.compare(shower)
  best = plan.recommend(candidates)
  text = report.write(shower, candidates, best, options.guide_spacing)
  io.with_stdout(print => print(text)) catch e {
    return report_error(3, "the output is incomplete: {e}")
  }

  if best is none { 1 } else { 0 }
}
