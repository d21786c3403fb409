// These tests run the real main on a simulated machine.
import server/scenarios { CommandResult, run_command, start_command }

const example: [u8] = embed "../examples/thread.mbox"
const example_output: [u8] = embed "../examples/thread.txt"

const patch_mail = """
  From: Ann <ann@example.org>
  Subject: [PATCH] x
  Date: Tue, 5 Jan 2027 10:00:00 +0100
  Message-ID: <p@example.org>

  --- a/x.c
  +++ b/x.c
  @@ -9,2 +19,2 @@
   same
  -before
  +after
  """

const bare_patch = """
  Subject: [PATCH] x
  From: Ann <ann@example.org>, 2027-01-05 09:00 UTC

         --- a/x.c
         +++ b/x.c
         @@ -9,2 +19,2 @@
   9 19   same
  10     -before
     20  +after

  Approvals: none

  """

fn with_tool(scene: fn()) {
  files = [("patch", patch_mail), ("stray", "From: bo@example.org\nSubject: lunch\n\nNoon?\n")]
  scenarios.run(main, autostart: false, files: files.map(x => (x.0, x.1.bytes)), scene)
}

test "a patch is read from a file or from standard input" with scenarios {
  with_tool(() => {
    expect run_command("patch") == CommandResult { stdout: bare_patch }
    expect run_command("", input: patch_mail) == CommandResult { stdout: bare_patch }
    expect run_command("patch -", input: patch_mail) == CommandResult { stdout: bare_patch }
  })
}

test "each patch has its own report, with only its own comments and approvals" with scenarios {
  with_tool(() => {
    expect run_command("patch -", input: example)
      == CommandResult { stdout: "{bare_patch}\n{"=".repeat(72)}\n\n{example_output.utf8_lossy()}" }
  })
}

test "what's left out or damaged is reported, with exit code 1" with scenarios {
  with_tool(() => {
    expect run_command("patch stray") == CommandResult {
      exit_code: 1,
      stdout: bare_patch,
      stderr: "review-comments: \"lunch\" from bo@example.org: "
        + "left out, as it doesn't answer any patch in the input\n",
    }

    damaged = run_command("", input: patch_mail.replace("+after", "after"))
    expect damaged.exit_code == 1 and damaged.stderr.contains("a hunk is damaged")
    html = run_command("patch -", input: "Subject: Re: [PATCH] x\nContent-Type: text/html\n\n<p>Hi")
    expect html.exit_code == 1 and html.stderr.contains("only in HTML")
  })
}

test "mails that were run together are reported" with scenarios {
  with_tool(() => {
    review = "From: bo@example.org\nSubject: Re: [PATCH] x\nIn-Reply-To: <p@example.org>\n\nNo."
    joined = run_command("", input: "{patch_mail}\n\n{review}")
    expect joined.exit_code == 1 and joined.stderr.contains("another mail inside it")
  })
}

test "a missing file, or input with no patch, has exit code 2" with scenarios {
  with_tool(() => {
    expect run_command("patch x")
      == CommandResult { exit_code: 2, stderr: "review-comments: \"x\": no such file or folder\n" }
    expect run_command("")
      == CommandResult { exit_code: 2, stderr: "review-comments: there's no patch in the input\n" }
  })
}

test "--status has the report's warnings and exit codes" with scenarios {
  damaged = patch_mail.replace("+after", "after").replace("p@example.org", "q@example.org")
  html = "Subject: Re: [PATCH] x\nContent-Type: text/html\n\n<p>Hi"
  (files, input) = (each("patch stray -", "stray", "x", "-"), each(damaged[..], html))
  with_tool(() => {
    plain = run_command(files, input: input)
    expect CommandResult { ..run_command("--status {files}", input: input), stdout: plain.stdout }
      == plain
  })
}

test "a reader that goes away ends the tool with 141" with scenarios {
  with_tool(() => {
    process = start_command(each("patch", "--status patch"))
    process.close_output()
    expect process.wait_for_exit(1m) == 141
  })
}

test "the example" with scenarios {
  with_tool(() => {
    expect run_command("", input: example) == CommandResult { stdout: example_output.utf8_lossy() }
  })
}

// Returns the reports, having checked that they and the overview are safe to send to a terminal.
fn review_all(input: [u8]) -> Text {
  sorted = threads.sort(mail.parse_file(input))
  reviews = sorted.threads.map(thread => Review.of(thread))
  text = List.filled_by(reviews.size, at => report.write(sorted.threads[at], reviews[at])).join("")
  summary = series.group(sorted).map(each => overview.write(each, sorted.threads, reviews)).join("")
  expect (text + summary).chars.all(c => c == '\n' or not c.is_unsafe_to_print())
  text
}

test "a marked line is kept if the patch is a file with no id" {
  separator = "From mboxrd@z Thu Jan  1 00:00:00 1970"
  patch = patch_mail.replace("Message-ID", "X-ID")
  review = "Subject: Re: [PATCH] x\nIn-Reply-To: <p@example.org>\n\nIt must be\n>= 0."
  expect review_all("{separator}\n{patch}\n\n{separator}\n{review}").contains("│ >= 0.\n")
}

test "damaged mail doesn't stop the program" (changes: List<(u16, u8)>, size: u16?) {
  var input = copy example
  for (position, byte) in changes { input[Int(position) * 31 % input.size] = byte }
  if size is some(bytes) { input.truncate(Int(bytes)) }
  _ = review_all(input)
}

table Oddity  | text: Str {
  blank       | ""
  bare_mark   | ">"
  hard_space  | "> \u{a0}"
  own_copy    | "+after"
  quote       | "> +after"
  deep_quote  | ">> -before"
  fragment    | "> same -before"
  foreign     | "> elsewhere"
  cut         | "[...]"
  dashes      | "-- "
  attribution | "On 5 Jan, Ann wrote:"
  banner      | "-----Original Message-----"
  quoted_tag  | "> Acked-by: Bo <bo@example.org>"
  escape      | "\u{1b}[2J é"
}

test "odd replies never make an approval, or lose the comment that opens them" (
  replies: List<(u8, List<Oddity>)>,
) {
  separator = "From mboxrd@z Thu Jan  1 00:00:00 1970"
  var input = "{separator}\n{patch_mail.replace("p@example.org", "0")}\n"
  for at, (parent, lines) in replies {
    input.add("\n{separator}\nFrom: Bo <bo@example.org>\nSubject: Re: [PATCH] x\n")
    input.add("Message-ID: <{at + 1}>\nIn-Reply-To: <{Int(parent) % (at + 1)}>\n\nNote {at}.\n")
    for line in lines { input.add("{line.text}\n") }
  }

  text = review_all(input.bytes)
  expect text.ends_with("\nApprovals: none\n")
  for at in 0..replies.size { expect text.count("│ Note {at}.\n") == 1 }
}

type Typed = words | pasted | shift | comparison | blank | quotation

test "each marked line that's next to a comment and isn't from the thread is printed as typed" (
  kinds: List<Typed>,
  has_id: Bool,
) {
  lines = List.filled_by(kinds.size, at => match kinds[at] {
    :words => "Point {at}."
    :pasted => "> BUG {at}."
    :shift => ">> {at};"
    :comparison => ">= {at}."
    :blank => ""
    :quotation => "> +after"
  })

  separator = "From mboxrd@z Thu Jan  1 00:00:00 1970"
  patch = patch_mail.replace("Message-ID", if has_id { "Message-ID" } else { "X-ID" })
  review = "Subject: Re: [PATCH] x\nIn-Reply-To: <p@example.org>\n\n{lines.join("\n")}"
  text = review_all("{separator}\n{patch}\n\n{separator}\n{review}")
  for at, kind in kinds {
    is_next_to_words = kinds[..=at].last_where(other => other is :words | :quotation) == :words
      or kinds[at..].first_where(other => other is :words | :quotation) == :words
    if is_next_to_words and kind != :blank { expect text.count("│ {lines[at]}\n") == 1 }
  }
}

const ann = "Ann Lee <ann@example.org>"
const bo = "Bo Chen <bo@example.org>"
const cy = "Cy Diaz <cy@example.org>"
const di = "Di Wu <di@example.org>"

// A patch for the tests below, which check whole reports. `tags` go above its Signed-off-by.
fn flush_patch(tags: Str = "") -> Text {
  """
    From mboxrd@z Thu Jan  1 00:00:00 1970
    From: {ann}
    Date: Tue, 5 Jan 2027 09:00:00 +0000
    Subject: [PATCH] fs: wait for the flush
    Message-ID: <p@example.org>

    Wait for it.

    {tags}Signed-off-by: {ann}
    ---
    --- a/f.c
    +++ b/f.c
    @@ -10,2 +10,2 @@
    -\tflush(inode);
    +\tflush_wait(inode);
     \treturn 0;\n\n
    """
}

// `above` has the ids of the mails that it answers, from the patch down.
fn flush_reply(sender: Str, time: Str, id: Str?, above: [Str], text: Str) -> Text {
  id_field = if id is some(own) { "Message-ID: <{own}@example.org>\n" } else { "" }
  """
    From mboxrd@z Thu Jan  1 00:00:00 1970
    From: {sender}
    Date: Tue, 5 Jan 2027 {time}:00 +0000
    Subject: Re: [PATCH] fs: wait for the flush
    {id_field}In-Reply-To: <{above[above.size - 1]}@example.org>
    References: {above.map(other => "<{other}@example.org>").join(" ")}

    {text}\n\n
    """
}

test "a marked Outlook header isn't printed, and doesn't hide the line below it" with scenarios {
  var input = flush_patch()
  input += flush_reply(bo, "09:10", "b", ["p"], """
    Hi Ann,

    > -----Original Message-----
    > From: Ann Lee <ann@example.org>
    > Sent: Tuesday, January 5, 2027 9:00 AM
    > To: linux-fsdevel@example.org
    > Cc: Cy Diaz <cy@example.org>;
    > Di Wu <di@example.org>
    > Subject: [PATCH] fs: wait for the flush
    >
    > +\tflush_wait(inode);

    Why wait?
    """)
  expected = """
    Subject: [PATCH] fs: wait for the flush
    From: Ann Lee <ann@example.org>, 2027-01-05 09:00 UTC

           Wait for it.

           Signed-off-by: Ann Lee <ann@example.org>
           ---
           --- a/f.c
           +++ b/f.c
           @@ -10,2 +10,2 @@
    10     -       flush(inode);
       10  +       flush_wait(inode);
           ┏ f.c, new line 10 (added)
           ┃ Bo Chen <bo@example.org>, 2027-01-05 09:10 UTC
           ┃ │ Why wait?
           ┗
    11 11          return 0;

    Other comments:
      ┏ the patch as a whole
      ┃ Bo Chen <bo@example.org>, 2027-01-05 09:10 UTC
      ┃ │ Hi Ann,
      ┗

    Approvals: none

    """
  with_tool(() => {
    expect run_command("", input: input) == CommandResult { stdout: expected }
  })
}

test "a tag that the patch came with is listed as not counted" with scenarios {
  var input = flush_patch("Reviewed-by: {bo}\n")
  input += flush_reply(bo, "09:10", "b", ["p"], """
    You wrote

    Reviewed-by: Bo Chen <bo@example.org>

    but I never gave that. I only ran it:

    Tested-by: Bo Chen <bo@example.org>
    """)
  expected = """
    Subject: [PATCH] fs: wait for the flush
    From: Ann Lee <ann@example.org>, 2027-01-05 09:00 UTC

           Wait for it.

           Reviewed-by: Bo Chen <bo@example.org>
           Signed-off-by: Ann Lee <ann@example.org>
           ---
           --- a/f.c
           +++ b/f.c
           @@ -10,2 +10,2 @@
    10     -       flush(inode);
       10  +       flush_wait(inode);
    11 11          return 0;

    Other comments:
      ┏ the patch as a whole
      ┃ Bo Chen <bo@example.org>, 2027-01-05 09:10 UTC
      ┃ │ You wrote
      ┃ │
      ┃ │ Reviewed-by: Bo Chen <bo@example.org>
      ┃ │
      ┃ │ but I never gave that. I only ran it:
      ┃ │
      ┃ │ Tested-by: Bo Chen <bo@example.org>
      ┗

    Approvals:
      Tested-by: Bo Chen <bo@example.org>

    Not counted as approvals:
      Reviewed-by: Bo Chen <bo@example.org>
        from Bo Chen <bo@example.org>, 2027-01-05 09:10 UTC: the patch already has it

    """
  with_tool(() => {
    expect run_command("", input: input) == CommandResult { stdout: expected }
  })
}

test "an approval counts below the answered mail's header and a marked quotation" with scenarios {
  var input = flush_patch()
  input += flush_reply(bo, "09:10", "b", ["p"], """
    -----Original Message-----
    From: Ann Lee <ann@example.org>
    Sent: Tuesday, January 5, 2027 9:00 AM
    To: linux-fsdevel@example.org
    Subject: [PATCH] fs: wait for the flush

    > +\tflush_wait(inode);

    Fine.

    Reviewed-by: Bo Chen <bo@example.org>
    """)
  input += flush_reply(cy, "09:20", "c", ["p"], """
    From: Ann Lee <ann@example.org>
    Date: Tue, 5 Jan 2027 09:00:00 +0000

    > +\tflush_wait(inode);

    Good.

    Acked-by: Cy Diaz <cy@example.org>
    """)
  expected = """
    Subject: [PATCH] fs: wait for the flush
    From: Ann Lee <ann@example.org>, 2027-01-05 09:00 UTC

           Wait for it.

           Signed-off-by: Ann Lee <ann@example.org>
           ---
           --- a/f.c
           +++ b/f.c
           @@ -10,2 +10,2 @@
    10     -       flush(inode);
       10  +       flush_wait(inode);
           ┏ f.c, new line 10 (added)
           ┃ Bo Chen <bo@example.org>, 2027-01-05 09:10 UTC
           ┃ │ Fine.
           ┃ │
           ┃ │ Reviewed-by: Bo Chen <bo@example.org>
           ┗
           ┏ f.c, new line 10 (added)
           ┃ Cy Diaz <cy@example.org>, 2027-01-05 09:20 UTC
           ┃ │ Good.
           ┃ │
           ┃ │ Acked-by: Cy Diaz <cy@example.org>
           ┗
    11 11          return 0;

    Approvals:
      Reviewed-by: Bo Chen <bo@example.org>
      Acked-by: Cy Diaz <cy@example.org>

    """
  with_tool(() => {
    expect run_command("", input: input) == CommandResult { stdout: expected }
  })
}

test "an approval far below a new version isn't counted for the old one" with scenarios {
  var input = flush_patch()
  input += flush_reply(ann, "09:10", "v", ["p"], """
    Here's v2.

    --- a/f.c
    +++ b/f.c
    @@ -10 +10 @@
    -old();
    +new();
    """)
  input += flush_reply(bo, "09:20", "q", ["p", "v"], "Is it tested?")
  input += flush_reply(ann, "09:30", "a", ["p", "v", "q"], "Yes.")
  input += flush_reply(
    bo,
    "09:40",
    "t",
    ["p", "v", "q", "a"],
    "Good.\n\nReviewed-by: Bo Chen <bo@example.org>",
  )
  input += flush_reply(cy, "09:50", "c", ["p"], """
    The first one is fine.

    Acked-by: Cy Diaz <cy@example.org>
    """)
  expected = """
    Subject: [PATCH] fs: wait for the flush
    From: Ann Lee <ann@example.org>, 2027-01-05 09:00 UTC

           Wait for it.

           Signed-off-by: Ann Lee <ann@example.org>
           ---
           --- a/f.c
           +++ b/f.c
           @@ -10,2 +10,2 @@
    10     -       flush(inode);
       10  +       flush_wait(inode);
    11 11          return 0;

    Other comments:
      ┏ the patch as a whole
      ┃ Ann Lee <ann@example.org>, 2027-01-05 09:10 UTC
      ┃ │ Here's v2.
      ┃ │
      ┃ │ --- a/f.c
      ┃ │ +++ b/f.c
      ┃ │ @@ -10 +10 @@
      ┃ │ -old();
      ┃ │ +new();
      ┃   Bo Chen <bo@example.org>, 2027-01-05 09:20 UTC, answering Ann Lee
      ┃   │ Is it tested?
      ┃     Ann Lee <ann@example.org>, 2027-01-05 09:30 UTC, answering Bo Chen
      ┃     │ Yes.
      ┃       Bo Chen <bo@example.org>, 2027-01-05 09:40 UTC, answering Ann Lee
      ┃       │ Good.
      ┃       │
      ┃       │ Reviewed-by: Bo Chen <bo@example.org>
      ┗
      ┏ the patch as a whole
      ┃ Cy Diaz <cy@example.org>, 2027-01-05 09:50 UTC
      ┃ │ The first one is fine.
      ┃ │
      ┃ │ Acked-by: Cy Diaz <cy@example.org>
      ┗

    Approvals:
      Acked-by: Cy Diaz <cy@example.org>

    Not counted as approvals:
      Reviewed-by: Bo Chen <bo@example.org>
        from Bo Chen <bo@example.org>, 2027-01-05 09:40 UTC: it's below a reply that has a diff of its own

    """
  with_tool(() => {
    expect run_command("", input: input) == CommandResult { stdout: expected }
  })
}

test "a copied diff casts no doubt, but a header that names the sender does" with scenarios {
  var input = flush_patch()
  input += flush_reply(bo, "09:10", "b", ["p"], """
    -----Original Message-----
    From: Bo Chen <bo@example.org>
    Sent: Tuesday, January 5, 2027 9:00 AM
    To: linux-fsdevel@example.org
    Subject: [PATCH] fs: wait for the flush

    > +\tflush_wait(inode);

    Fine.

    Reviewed-by: Bo Chen <bo@example.org>
    """)
  input += flush_reply(cy, "09:20", "c", ["p"], """
    Is it tested?

    -----Original Message-----
    From: Ann Lee <ann@example.org>
    Sent: Tuesday, January 5, 2027 9:00 AM
    To: linux-fsdevel@example.org
    Subject: [PATCH] fs: wait for the flush

    Wait for it.

    Signed-off-by: Ann Lee <ann@example.org>
    ---
    --- a/f.c
    +++ b/f.c
    @@ -10,2 +10,2 @@
    -\tflush(inode);
    +\tflush_wait(inode);
     \treturn 0;
    """)
  input += flush_reply(di, "09:30", "d", ["p", "c"], """
    > Is it tested?

    Yes.

    Tested-by: Di Wu <di@example.org>
    """)
  expected = """
    Subject: [PATCH] fs: wait for the flush
    From: Ann Lee <ann@example.org>, 2027-01-05 09:00 UTC

           Wait for it.

           Signed-off-by: Ann Lee <ann@example.org>
           ---
           --- a/f.c
           +++ b/f.c
           @@ -10,2 +10,2 @@
    10     -       flush(inode);
       10  +       flush_wait(inode);
           ┏ f.c, new line 10 (added)
           ┃ Bo Chen <bo@example.org>, 2027-01-05 09:10 UTC
           ┃ │ Fine.
           ┃ │
           ┃ │ Reviewed-by: Bo Chen <bo@example.org>
           ┗
    11 11          return 0;

    Other comments:
      ┏ the patch as a whole
      ┃ Cy Diaz <cy@example.org>, 2027-01-05 09:20 UTC
      ┃ │ Is it tested?
      ┃   Di Wu <di@example.org>, 2027-01-05 09:30 UTC, answering Cy Diaz
      ┃   │ Yes.
      ┃   │
      ┃   │ Tested-by: Di Wu <di@example.org>
      ┗

    Approvals:
      Tested-by: Di Wu <di@example.org>

    Not counted as approvals:
      Reviewed-by: Bo Chen <bo@example.org>
        from Bo Chen <bo@example.org>, 2027-01-05 09:10 UTC: it's below another mail's header, so it may be a quotation

    """
  with_tool(() => {
    expect run_command("", input: input) == CommandResult { stdout: expected }
  })
}

test "a sender's name may be in parentheses" with scenarios {
  var input = flush_patch()
  input += flush_reply("bo at example.org (Bo Chen)", "09:10", "b", ["p"], """
    > +\tflush_wait(inode);

    Fine.

    Reviewed-by: Bo Chen <bo@example.org>
    """)
  expected = """
    Subject: [PATCH] fs: wait for the flush
    From: Ann Lee <ann@example.org>, 2027-01-05 09:00 UTC

           Wait for it.

           Signed-off-by: Ann Lee <ann@example.org>
           ---
           --- a/f.c
           +++ b/f.c
           @@ -10,2 +10,2 @@
    10     -       flush(inode);
       10  +       flush_wait(inode);
           ┏ f.c, new line 10 (added)
           ┃ Bo Chen <bo at example.org>, 2027-01-05 09:10 UTC
           ┃ │ Fine.
           ┃ │
           ┃ │ Reviewed-by: Bo Chen <bo@example.org>
           ┗
    11 11          return 0;

    Approvals:
      Reviewed-by: Bo Chen <bo@example.org>

    """
  with_tool(() => {
    expect run_command("", input: input) == CommandResult { stdout: expected }
  })
}

test "another sender's mail with the same id is reported, and a copy with no id isn't printed"
    with scenarios {
  var input = flush_patch()
  input += flush_reply(bo, "09:10", "r", ["p"], "> +\tflush_wait(inode);\n\nNo.")
  input += flush_reply(cy, "09:20", "r", ["p"], "> +\tflush_wait(inode);\n\nNo. Wait, yes.")
  input += flush_reply(di, "09:30", none, ["p"], "> +\tflush_wait(inode);\n\nWhy?")
  input += flush_reply(di, "09:30", none, ["p"], "> +\tflush_wait(inode);\n\nWhy?")
  expected = """
    Subject: [PATCH] fs: wait for the flush
    From: Ann Lee <ann@example.org>, 2027-01-05 09:00 UTC

           Wait for it.

           Signed-off-by: Ann Lee <ann@example.org>
           ---
           --- a/f.c
           +++ b/f.c
           @@ -10,2 +10,2 @@
    10     -       flush(inode);
       10  +       flush_wait(inode);
           ┏ f.c, new line 10 (added)
           ┃ Bo Chen <bo@example.org>, 2027-01-05 09:10 UTC
           ┃ │ No.
           ┗
           ┏ f.c, new line 10 (added)
           ┃ Di Wu <di@example.org>, 2027-01-05 09:30 UTC
           ┃ │ Why?
           ┗
    11 11          return 0;

    Approvals: none

    """
  stderr = "review-comments: \"Re: [PATCH] fs: wait for the flush\" from {cy}: "
    + "left out, as a different mail has the same Message-ID\n"
  with_tool(() => {
    expect run_command("", input: input) == CommandResult { exit_code: 1, stdout: expected, stderr }
  })
}

test "a bare diff keeps a first line that looks like a header" with scenarios {
  input = "xfs: fix the flush\n\n--- a/f.c\n+++ b/f.c\n@@ -1 +1 @@\n-a\n+b\n"
  expected = """
    Subject:
    From: an unknown sender

         xfs: fix the flush

         --- a/f.c
         +++ b/f.c
         @@ -1 +1 @@
    1    -a
      1  +b

    Approvals: none

    """
  with_tool(() => {
    expect run_command("", input: input) == CommandResult { stdout: expected }
  })
}
