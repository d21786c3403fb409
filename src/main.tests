// Checks the command's input, warnings and exit codes, by running the real main on a simulated
// machine. Other subjects' tests run it through the helpers here.
import server/scenarios { CommandResult, run_command, start_command, write_file }
import ./posting { ann, as_single_mail, bo, cy, two_checks }

pub const example: [u8] = embed "../examples/thread.mbox"
const example_output: [u8] = embed "../examples/thread.txt"

pub const patch_mail = """
  From: Ann <ann@example.org>
  Subject: [PATCH] x
  Date: Tue, 5 Jan 2027 10:00:00 +0100
  Message-ID: <p@example.org>

  --- a/x.c
  +++ b/x.c
  @@ -9,2 +19,2 @@
   same
  -before
  +after
  """

pub const bare_patch = """
  Subject: [PATCH] x
  From: Ann <ann@example.org>, 2027-01-05 09:00 UTC

         --- a/x.c
         +++ b/x.c
         @@ -9,2 +19,2 @@
   9 19   same
  10     -before
     20  +after

  Approvals: none

  """

pub fn with_tool(scene: fn()) {
  files = [("patch", patch_mail), ("stray", "From: bo@example.org\nSubject: lunch\n\nNoon?\n")]
  scenarios.run(main, autostart: false, files: files.map(x => (x.0, x.1.bytes)), scene)
}

// Runs the command on these mails, which it reads from standard input.
pub fn expect_run(args: Str, mails: [Text], expected: CommandResult) {
  with_tool(() => { expect run_command(args, input: mails.join("")) == expected })
}

pub fn expect_status(mails: [Text], expected: CommandResult) {
  expect_run("--status", mails, expected)
}

// Returns the reports, having checked that they, their excerpts and the overview are safe to send
// to a terminal.
pub fn review_all(input: [u8]) -> Text {
  sorted = threads.sort(mail.parse_file(input))
  reviews = sorted.threads.map(thread => Review.of(thread))
  text = List.filled_by(reviews.size, at => report.write(sorted.threads[at], reviews[at])).join("")
  summary = series.group(sorted).map(each => overview.write(each, sorted.threads, reviews)).join("")
  paths: List<Text> = ["fs/tinyfs/file.c"]
  var excerpts = ""
  for at, is_wanted in wanted.reports(sorted, paths) {
    if is_wanted {
      excerpts.add(report.write(sorted.threads[at], reviews[at], paths))
    }
  }

  expect (text + summary + excerpts).chars.all(c => c == '\n' or not c.is_unsafe_to_print())
  text
}

test "a patch is read from a file or from standard input" with scenarios {
  with_tool(() => {
    expect run_command("patch") == CommandResult { stdout: bare_patch }
    expect run_command("", input: patch_mail) == CommandResult { stdout: bare_patch }
    expect run_command("patch -", input: patch_mail) == CommandResult { stdout: bare_patch }
  })
}

test "single mails are read in any order, with CR LF and encodings" with scenarios {
  encoding = "Content-Type: text/plain; charset=utf-8\nContent-Transfer-Encoding: quoted-printable"
  text = """
    On Tue, Jan 5, 2027 at 9:00 AM Ann Lee
    <ann@example.org> wrote:
    > +                return
    > err;

    Zo=C3=AB saw err =3D -5 here.=1B[2J

    --=20
    Bo Chen
    """
  review = two_checks.reply(bo, 10, "b", text).replace("Subject:", "{encoding}\nSubject:")
  expected = """
    Subject: [PATCH] fs: flush
    From: Ann Lee <ann@example.org>, 2027-01-05 09:00 UTC

           Wait for it.

           Signed-off-by: Ann Lee <ann@example.org>
           ---
           diff --git a/fs/f.c b/fs/f.c
           --- a/fs/f.c
           +++ b/fs/f.c
           @@ -10,3 +10,6 @@
    10 10          err = flush(inode);
       11  +       if (err)
       12  +               return err;
           ┏ fs/f.c, new line 12 (added)
           ┃ Bo Chen <bo@example.org>, 2027-01-05 09:10 UTC
           ┃ │ Zoë saw err = -5 here.�[2J
           ┃   Ann Lee <ann@example.org>, 2027-01-05 09:20 UTC, answering Bo Chen
           ┃   │ Will fix.
           ┗
       13  +       if (n > max)
    11 14                  n = max;
    12 15          return 0;

    Approvals: none

    """
  with_tool(() => {
    write_file("a.eml", as_single_mail(two_checks.reply(ann, 20, "b a", "Will fix.")))
    write_file("b.eml", as_single_mail(review).replace("\n", "\r\n"))
    write_file("p.eml", as_single_mail(two_checks.patch()))
    expect run_command("a.eml b.eml p.eml") == CommandResult { stdout: expected }
  })
}

test "each patch has its own report, with only its own comments and approvals" with scenarios {
  with_tool(() => {
    expect run_command("patch -", input: example)
      == CommandResult { stdout: "{bare_patch}\n{"=".repeat(72)}\n\n{example_output.utf8_lossy()}" }
  })
}

test "what's left out or damaged is reported, with exit code 1" with scenarios {
  with_tool(() => {
    expect run_command("patch stray") == CommandResult {
      exit_code: 1,
      stdout: bare_patch,
      stderr: "review-comments: \"lunch\" from bo@example.org: "
        + "left out, as it doesn't answer any patch in the input\n",
    }

    damaged = run_command("", input: patch_mail.replace("+after", "after"))
    expect damaged.exit_code == 1 and damaged.stderr.contains("a hunk is damaged")
    html = run_command("patch -", input: "Subject: Re: [PATCH] x\nContent-Type: text/html\n\n<p>Hi")
    expect html.exit_code == 1 and html.stderr.contains("only in HTML")
  })
}

test "a tag in HTML isn't read, and a reply to a missing mail is still placed" with scenarios {
  html = two_checks.reply(bo, 10, "b", "<p>Reviewed-by: {bo}</p>")
  mails = [
    two_checks.patch(),
    html.replace("Subject:", "Content-Type: text/html\nSubject:"),
    two_checks.reply(cy, 20, "lost c", "> > +\t\treturn err;\n\nThis leaks the lock."),
  ]
  expected = """
    Subject: [PATCH] fs: flush
    From: Ann Lee <ann@example.org>, 2027-01-05 09:00 UTC

           Wait for it.

           Signed-off-by: Ann Lee <ann@example.org>
           ---
           diff --git a/fs/f.c b/fs/f.c
           --- a/fs/f.c
           +++ b/fs/f.c
           @@ -10,3 +10,6 @@
    10 10          err = flush(inode);
       11  +       if (err)
       12  +               return err;
           ┏ fs/f.c, new line 12 (added)
           ┃ Cy Diaz <cy@example.org>, 2027-01-05 09:20 UTC
           ┃ │ This leaks the lock.
           ┗
       13  +       if (n > max)
    11 14                  n = max;
    12 15          return 0;

    Approvals: none

    """
  stderr = "review-comments: \"Re: [PATCH] fs: flush\" from {bo}: "
    + "it has text that's only in HTML, which isn't read\n"
  expect_run("", mails, CommandResult { exit_code: 1, stdout: expected, stderr })
}

test "mails that were run together are reported" with scenarios {
  with_tool(() => {
    review = "From: bo@example.org\nSubject: Re: [PATCH] x\nIn-Reply-To: <p@example.org>\n\nNo."
    joined = run_command("", input: "{patch_mail}\n\n{review}")
    expect joined.exit_code == 1 and joined.stderr.contains("another mail inside it")
  })
}

test "a missing file, or input with no patch, has exit code 2" with scenarios {
  with_tool(() => {
    expect run_command("patch x")
      == CommandResult { exit_code: 2, stderr: "review-comments: \"x\": no such file or folder\n" }
    expect run_command("")
      == CommandResult { exit_code: 2, stderr: "review-comments: there's no patch in the input\n" }
  })
}

test "--status has the report's warnings and exit codes" with scenarios {
  damaged = patch_mail.replace("+after", "after").replace("p@example.org", "q@example.org")
  html = "Subject: Re: [PATCH] x\nContent-Type: text/html\n\n<p>Hi"
  (files, input) = (each("patch stray -", "stray", "x", "-"), each(damaged[..], html))
  with_tool(() => {
    plain = run_command(files, input: input)
    expect CommandResult { ..run_command("--status {files}", input: input), stdout: plain.stdout }
      == plain
  })
}

test "a reader that goes away ends the tool with 141" with scenarios {
  with_tool(() => {
    process = start_command(each("patch", "--status patch"))
    process.close_output()
    expect process.wait_for_exit(1m) == 141
  })
}

test "the example" with scenarios {
  with_tool(() => {
    expect run_command("", input: example) == CommandResult { stdout: example_output.utf8_lossy() }
  })
}

test "damaged mail doesn't stop the program" (changes: List<(u16, u8)>, size: u16?) {
  var input = copy example
  for (position, byte) in changes { input[Int(position) * 31 % input.size] = byte }
  if size is some(bytes) { input.truncate(Int(bytes)) }
  _ = review_all(input)
}

table Oddity  | text: Str {
  blank       | ""
  bare_mark   | ">"
  hard_space  | "> \u{a0}"
  own_copy    | "+after"
  quote       | "> +after"
  deep_quote  | ">> -before"
  fragment    | "> same -before"
  foreign     | "> elsewhere"
  cut         | "[...]"
  dashes      | "-- "
  attribution | "On 5 Jan, Ann wrote:"
  banner      | "-----Original Message-----"
  quoted_tag  | "> Acked-by: Bo <bo@example.org>"
  escape      | "\u{1b}[2J é"
}

test "odd replies never make an approval, or lose the comment that opens them" (
  replies: List<(u8, List<Oddity>)>,
) {
  separator = "From mboxrd@z Thu Jan  1 00:00:00 1970"
  var input = "{separator}\n{patch_mail.replace("p@example.org", "0")}\n"
  for at, (parent, lines) in replies {
    input.add("\n{separator}\nFrom: Bo <bo@example.org>\nSubject: Re: [PATCH] x\n")
    input.add("Message-ID: <{at + 1}>\nIn-Reply-To: <{Int(parent) % (at + 1)}>\n\nNote {at}.\n")
    for line in lines { input.add("{line.text}\n") }
  }

  text = review_all(input.bytes)
  expect text.ends_with("\nApprovals: none\n")
  for at in 0..replies.size { expect text.count("│ Note {at}.\n") == 1 }
}
