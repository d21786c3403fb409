// These tests run the real main on a simulated machine.
import server/scenarios { CommandResult, run_command, start_command }

const patch_mail = """
  From: Ann <ann@example.org>
  Subject: [PATCH] x
  Date: Tue, 5 Jan 2027 10:00:00 +0100
  Message-ID: <p@example.org>

  --- a/x.c
  +++ b/x.c
  @@ -9,2 +19,2 @@
   same
  -before
  +after
  """

const bare_patch = """
  Subject: [PATCH] x
  From: Ann <ann@example.org>, 2027-01-05 09:00 UTC

         --- a/x.c
         +++ b/x.c
         @@ -9,2 +19,2 @@
   9 19   same
  10     -before
     20  +after

  Approvals: none

  """

fn with_tool(scene: fn()) {
  files = [("patch", patch_mail), ("stray", "From: bo@example.org\nSubject: lunch\n\nNoon?\n")]
  scenarios.run(main, autostart: false, files: files.map(x => (x.0, x.1.bytes)), scene)
}

test "a patch is read from a file or from standard input" with scenarios {
  with_tool(() => {
    expect run_command("patch") == CommandResult { stdout: bare_patch }
    expect run_command("", input: patch_mail) == CommandResult { stdout: bare_patch }
    expect run_command("patch -", input: patch_mail) == CommandResult { stdout: bare_patch }
  })
}

test "what's left out or damaged is reported, with exit code 1" with scenarios {
  with_tool(() => {
    expect run_command("patch stray") == CommandResult {
      exit_code: 1,
      stdout: bare_patch,
      stderr: "review-comments: \"lunch\" from bo@example.org: "
        + "left out, as it doesn't answer any patch in the input\n",
    }

    damaged = run_command("", input: patch_mail.replace("+after", "after"))
    expect damaged.exit_code == 1 and damaged.stderr.contains("a hunk is damaged")
    html = run_command("patch -", input: "Subject: Re: [PATCH] x\nContent-Type: text/html\n\n<p>Hi")
    expect html.exit_code == 1 and html.stderr.contains("only in HTML")
  })
}

test "a missing file, or input with no patch, has exit code 2" with scenarios {
  with_tool(() => {
    expect run_command("patch x")
      == CommandResult { exit_code: 2, stderr: "review-comments: \"x\": no such file or folder\n" }
    expect run_command("")
      == CommandResult { exit_code: 2, stderr: "review-comments: there's no patch in the input\n" }
  })
}

test "a reader that goes away ends the tool with 141" with scenarios {
  with_tool(() => {
    process = start_command("patch")
    process.close_output()
    expect process.wait_for_exit(1m) == 141
  })
}
