import cli
import io
import system
import ./guides
import ./job
import ./plan { Candidate }
import ./report

// Designs a sloping mortar bed over an uneven shower floor, and compares drains for it.
// Exits with 1 if every drain is rejected, and with 2 if the job is refused.
data Options {
  job_file: cli.FileOrDash,  // a JSON file of measurements and drains, or - for standard input
  guide_spacing: guides.Spacing = 300,  // millimeters between guide points
}

Options is cli.Cli { job_file as "JOB", guide_spacing as "--guide-spacing MM" }

fn read_job(file: cli.FileOrDash) -> job.Job {
  source = io.reader_or_stdin(file.path()).read_all()
  job.read(source.utf8() else fail job.InvalidJob { message: "the job isn't UTF-8 text" })
}

fn report_error(exit_code: u8, message: Str) -> u8 {
  io.report(exit_code, "shower-slope: {system.unquoted_line(message)}")
}

// Whether the output is the report on a job's own plan, and the exit code says if a drain fits.
spec fn answers(shower: job.Job, spacing: guides.Spacing, output: [u8], exit_code: u8) -> Bool {
  opaque

  any candidates: List<Candidate> {
    any best: Candidate? {
      plan.are_for(candidates, shower)
        and plan.is_best(best, candidates)
        and report.is_true(output, shower, candidates, best, spacing)
        and exit_code == (if best is none { 1 } else { 0 })
    }
  }
}

fn main() -> u8 {
  // Once a job is read, its report is printed with the guides that were asked for, unless a drain
  // is too low.
  claim print_report.calls.size <= 1
  claim never uses Stdout except [print_report, cli.read, cli.report]
  claim if succeeds {
    after read_job(_) returned shower {
      print_report returned result or (result == 2 and plan.has_low_drain(shower))
    }
  }

  claim before print_report(shower, _, spacing) {
    (last read_job returned read and identical(read, shower))
      and any cli.read<Options>(_, _, _, _, _) returned options { options.guide_spacing == spacing }
  }

  options = cli.read<Options>("shower-slope") catch e { return cli.report(e) }
  shower = read_job(options.job_file) catch e {
    return match e {
      io.Error(error) => report_error(2, "{error}")
      job.InvalidJob(invalid) => report_error(2, invalid.message)
    }
  }

  candidates = plan.compare(shower) catch low {
    return report_error(
      2,
      "the drain \"{low.name}\" is too low for the mortar's minimum thickness: "
        + "its height must be at least {low.least_height} mm",
    )
  }

  print_report(shower, candidates, options.guide_spacing)
}

fn print_report(shower: job.Job, candidates: List<Candidate>, guide_spacing: guides.Spacing) -> u8 {
  proved require shower.is_valid(), plan.are_for(candidates, shower)
  claim (result == 3) == (io.with_stdout failed _)
  claim result == 3
    or (io.printed() is some(output) and answers(shower, guide_spacing, output, result))

  best = plan.recommend(candidates)
  text = report.write(shower, candidates, best, guide_spacing)
  exit_code: u8 = if best is none { 1 } else { 0 }

  io.with_stdout(print => print(text)) catch e {
    return report_error(3, "the output is incomplete: {e}")
  }

  exit_code
}
