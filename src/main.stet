// review-comments [--status | --path PATH...] [MAIL...]
import cli
import io
import ./mail { Mail }
import ./overview
import ./report
import ./review { Review }
import ./series
import ./threads
import ./wanted

const program = "review-comments"

// Prints each emailed patch with its reviewers' comments beneath their lines, and its approvals.
data Options {
  status: Bool,  // print where each series stands instead, with only the open discussions
  paths: List<Text>,  // show only this file, or the files in this folder
  files: List<cli.FileOrDash>,  // mbox files or single mails (default: standard input)
} where not status or paths.is_empty(), "--path can't be used with --status"

Options is cli.Cli { paths as "--path PATH", files as "MAIL" }

table Exit    | code: u8 {
  complete    | 0
  partial     | 1
  bad_input   | 2
  output_lost | 3
}

fn read_mail(files: [cli.FileOrDash]) -> List<Mail> {
  if files.is_empty() { return mail.parse_file(io.read_stdin()) }
  var mails = List<Mail>()
  for file in files {
    mails.append(mail.parse_file(io.reader_or_stdin(file.path()).read_all()))
  }

  mails
}

fn complain(message: Str) { io.print_error("{program}: {report.printable(message)}") }

fn warning(about: Mail, problem: Str) -> Text {
  "\"{about.subject}\" from {about.author.label()}: {problem}"
}

fn review_and_warn(thread: threads.Thread, edit warnings: List<Text>) -> Review {
  for post in thread.posts {
    if post.mail.flaw is some(flaw) { warnings.push(warning(post.mail, flaw.message)) }
  }

  reviewed = Review.of(thread)
  if reviewed.patch.is_damaged() {
    warnings.push(warning(thread.patch_mail(), "a hunk is damaged, so its lines have no numbers"))
  }

  reviewed
}

// A thread that gets no report still has its warnings.
fn print_reviews(
  sorted: threads.Sorted,
  is_wanted: [Bool],
  paths: [Text],
  edit warnings: List<Text>,
) {
  first = is_wanted.find(true)
  io.with_stdout(print => {
    for at, thread in sorted.threads {
      reviewed = review_and_warn(thread, edit warnings)
      if not is_wanted[at] { continue }
      if at != first { print("\n{"=".repeat(72)}\n\n") }
      print(report.write(thread, reviewed, paths))
    }
  })
}

fn print_overview(sorted: threads.Sorted, edit warnings: List<Text>) {
  reviews = sorted.threads.map(thread => review_and_warn(thread, edit warnings))
  io.with_stdout(print => {
    for at, each in series.group(sorted) {
      if at > 0 { print("\n") }
      print(overview.write(each, sorted.threads, reviews))
    }
  })
}

fn run(options: Options) -> Exit {
  sorted = threads.sort(read_mail(options.files) catch e {
    complain("{e}")
    return :bad_input
  })

  is_wanted = wanted.reports(sorted, options.paths)
  var warnings =
    sorted.left_out.map(each => warning(each.mail, "left out, as {each.reason.message}"))
  {
    if options.status {
      print_overview(sorted, edit warnings)
    } else {
      print_reviews(sorted, is_wanted, options.paths, edit warnings)
    }
  } catch e {
    complain("the output is incomplete: {e}")
    return :output_lost
  }

  for message in warnings { complain(message) }
  if sorted.threads.is_empty() {
    complain("there's no patch in the input")
    return :bad_input
  }

  if not is_wanted.has(true) {
    complain("no patch changes that path")
    return :bad_input
  }

  if warnings.is_empty() { :complete } else { :partial }
}

fn main() -> u8 {
  options = cli.read<Options>(program) catch e { return cli.report(e) }
  run(options).code
}
