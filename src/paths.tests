// Runs the command with `--path`. excerpt.tests and wanted.tests try its two decisions alone.
import server/scenarios { CommandResult, run_command }
import ./main { bare_patch, example, expect_run, patch_mail, with_tool }
import ./posting { ann, bo, cy, one_call, posted }

// The diff of a file in which `name`_flush becomes `name`_wait.
fn flush_diff(file: Str, name: Str) -> Text {
  "diff --git a/{file} b/{file}\n--- a/{file}\n+++ b/{file}\n@@ -10 +10 @@\n"
    + "-\t{name}_flush(inode);\n+\t{name}_wait(inode);"
}

fn patch_of(diffs: [Text]) -> Text {
  "Wait for it.\n\nSigned-off-by: {ann}\n---\n{diffs.join("\n")}"
}

const ext4_diff = flush_diff("fs/ext4/inode.c", "ext4")
const xfs_diff = flush_diff("fs/xfs/file.c", "xfs")
const mm_diff = flush_diff("mm/filemap.c", "mm")

const four_files =
  patch_of([ext4_diff, xfs_diff, flush_diff("fs/xfs/libxfs/alloc.c", "lib"), mm_diff])

test "--path leaves out the other files and their discussions, and nothing else" with scenarios {
  subject = "Re: {one_call.subject}"
  review = "Hi Ann,\n\n> Wait for it.\n\nSay why.\n\n> +\text4_wait(inode);\n\nThis sleeps.\n\n"
    + "> +\txfs_wait(inode);\n\nWhy wait?"
  mails = [
    posted(ann, 0, "p", one_call.subject, "{four_files}\n-- \n2.43.0"),
    posted(bo, 10, "p r1", subject, review),
    posted(
      ann,
      11,
      "p r1 r2",
      subject,
      "> This sleeps.\n\nIt may.\n\n> Why wait?\n\nFor the error.",
    ),
    posted(cy, 12, "p r3", subject, "> +\tmm_wait(inode);\n\nGood.\n\nAcked-by: {cy}"),
  ]
  expected = """
    Subject: [PATCH] fs: wait for the flush
    From: Ann Lee <ann@example.org>, 2027-01-05 09:00 UTC

           Wait for it.
           ┏ the message, line 1
           ┃ Bo Chen <bo@example.org>, 2027-01-05 09:10 UTC
           ┃ │ Say why.
           ┗

           Signed-off-by: Ann Lee <ann@example.org>
           ---
           diff --git a/fs/xfs/file.c b/fs/xfs/file.c
           --- a/fs/xfs/file.c
           +++ b/fs/xfs/file.c
           @@ -10 +10 @@
    10     -       xfs_flush(inode);
       10  +       xfs_wait(inode);
           ┏ fs/xfs/file.c, new line 10 (added)
           ┃ Bo Chen <bo@example.org>, 2027-01-05 09:10 UTC
           ┃ │ Why wait?
           ┃   Ann Lee <ann@example.org>, 2027-01-05 09:11 UTC, answering Bo Chen
           ┃   │ For the error.
           ┗
           diff --git a/fs/xfs/libxfs/alloc.c b/fs/xfs/libxfs/alloc.c
           --- a/fs/xfs/libxfs/alloc.c
           +++ b/fs/xfs/libxfs/alloc.c
           @@ -10 +10 @@
    10     -       lib_flush(inode);
       10  +       lib_wait(inode);
           --
           2.43.0

    Other comments:
      ┏ the patch as a whole
      ┃ Bo Chen <bo@example.org>, 2027-01-05 09:10 UTC
      ┃ │ Hi Ann,
      ┗

    Approvals:
      Acked-by: Cy Diaz <cy@example.org>

    Not shown: 2 of 4 files

    """
  expect_run("--path fs/xfs", mails, CommandResult { stdout: expected })
}

test "--path may be given several times" with scenarios {
  mails = [posted(ann, 0, "p", one_call.subject, four_files)]
  expected = """
    Subject: [PATCH] fs: wait for the flush
    From: Ann Lee <ann@example.org>, 2027-01-05 09:00 UTC

           Wait for it.

           Signed-off-by: Ann Lee <ann@example.org>
           ---
           diff --git a/fs/xfs/file.c b/fs/xfs/file.c
           --- a/fs/xfs/file.c
           +++ b/fs/xfs/file.c
           @@ -10 +10 @@
    10     -       xfs_flush(inode);
       10  +       xfs_wait(inode);
           diff --git a/mm/filemap.c b/mm/filemap.c
           --- a/mm/filemap.c
           +++ b/mm/filemap.c
           @@ -10 +10 @@
    10     -       mm_flush(inode);
       10  +       mm_wait(inode);

    Approvals: none

    Not shown: 2 of 4 files

    """
  expect_run("--path mm/ --path fs/ext --path fs/xfs/file.c", mails, CommandResult {
    stdout: expected,
  })
}

test "--path chooses a file that's moved out of the folder" with scenarios {
  moved = "diff --git a/fs/xfs/iomap.c b/fs/iomap/io.c\nrename from fs/xfs/iomap.c\n"
    + "rename to fs/iomap/io.c\n--- a/fs/xfs/iomap.c\n+++ b/fs/iomap/io.c\n@@ -10 +10 @@\n"
    + "-\tmap_flush(inode);\n+\tmap_wait(inode);"
  review = "> -\tmap_flush(inode);\n\nWho else calls this?\n\n> +\tmap_wait(inode);\n\nWhy wait?"
  mails = [
    posted(ann, 0, "p", one_call.subject, patch_of([ext4_diff, moved])),
    posted(bo, 10, "p r1", "Re: {one_call.subject}", review),
  ]
  expected = """
    Subject: [PATCH] fs: wait for the flush
    From: Ann Lee <ann@example.org>, 2027-01-05 09:00 UTC

           Wait for it.

           Signed-off-by: Ann Lee <ann@example.org>
           ---
           diff --git a/fs/xfs/iomap.c b/fs/iomap/io.c
           rename from fs/xfs/iomap.c
           rename to fs/iomap/io.c
           --- a/fs/xfs/iomap.c
           +++ b/fs/iomap/io.c
           @@ -10 +10 @@
    10     -       map_flush(inode);
           ┏ fs/xfs/iomap.c, old line 10 (removed)
           ┃ Bo Chen <bo@example.org>, 2027-01-05 09:10 UTC
           ┃ │ Who else calls this?
           ┗
       10  +       map_wait(inode);
           ┏ fs/iomap/io.c, new line 10 (added)
           ┃ Bo Chen <bo@example.org>, 2027-01-05 09:10 UTC
           ┃ │ Why wait?
           ┗

    Approvals: none

    Not shown: 1 of 2 files

    """
  expect_run("--path fs/xfs", mails, CommandResult { stdout: expected })
}

test "--path reports only the patches with a chosen file, and their cover letters" with scenarios {
  mails = [
    posted(ann, 0, "d", "[PATCH 0/1] mm: flushes", "Flush errors were ignored."),
    posted(ann, 1, "d q1", "[PATCH 1/1] mm: wait", patch_of([mm_diff])),
    posted(ann, 2, "c", "[PATCH 0/2] fs: flushes", "Flush errors were ignored."),
    posted(ann, 3, "c p1", "[PATCH 1/2] ext4: wait", patch_of([ext4_diff])),
    posted(ann, 4, "c p2", "[PATCH 2/2] xfs: wait", patch_of([xfs_diff])),
    posted(bo, 10, "c r1", "Re: [PATCH 0/2] fs: flushes", "Reviewed-by: {bo}"),
    posted(
      cy,
      11,
      "c p1 r2",
      "Re: [PATCH 1/2] ext4: wait",
      "> +\text4_wait(inode);\n\nThis sleeps.",
    ),
  ]
  expected = """
    Subject: [PATCH 0/2] fs: flushes
    From: Ann Lee <ann@example.org>, 2027-01-05 09:02 UTC

       Flush errors were ignored.

    Approvals:
      Reviewed-by: Bo Chen <bo@example.org>

    ========================================================================

    Subject: [PATCH 2/2] xfs: wait
    From: Ann Lee <ann@example.org>, 2027-01-05 09:04 UTC

           Wait for it.

           Signed-off-by: Ann Lee <ann@example.org>
           ---
           diff --git a/fs/xfs/file.c b/fs/xfs/file.c
           --- a/fs/xfs/file.c
           +++ b/fs/xfs/file.c
           @@ -10 +10 @@
    10     -       xfs_flush(inode);
       10  +       xfs_wait(inode);

    Approvals: none

    """
  expect_run("--path fs/xfs", mails, CommandResult { stdout: expected })
}

const ext4_series: List<Text> = [
  posted(ann, 0, "c", "[PATCH 0/1] fs: flushes", "Flush errors were ignored."),
  posted(ann, 1, "c p", "[PATCH 1/1] ext4: wait", patch_of([ext4_diff])),
]

const no_such_path = "review-comments: no patch changes that path\n"

test "a path that no patch changes has exit code 2" with scenarios {
  mails = ext4_series[..each(1, 2)]
  expect_run("--path fs/xfs", mails, CommandResult { exit_code: 2, stderr: no_such_path })
}

test "--path with --status is a wrong option" with scenarios {
  with_tool(() => {
    refused = run_command("--status --path fs/ext4", input: ext4_series.join(""))
    expect refused.exit_code == 2 and refused.stdout.is_empty()
    expect refused.stderr.contains("--path can't be used with --status")
  })
}

test "--path keeps every warning, even of a patch that gets no report" with scenarios {
  damaged = posted(ann, 0, "q", "[PATCH] mm", mm_diff.replace("+\t", ""))
  html = "Subject: Re: [PATCH] x\nContent-Type: text/html\n\n<p>Hi"
  (files, input) = (each("patch -", "patch stray -"), each(damaged[..], html))
  with_tool(() => {
    plain = run_command(files, input: input)
    expect plain.exit_code == 1
    expect run_command("--path x.c {files}", input: input)
      == CommandResult { ..plain, stdout: bare_patch }
    expect run_command("--path y.c {files}", input: input)
      == CommandResult { exit_code: 2, stderr: plain.stderr + no_such_path }
  })
}

test "--path changes nothing if there's no patch, or if it chooses every file" with scenarios {
  files = each("stray", "x", "patch", "-")
  with_tool(() => {
    expect run_command("--path x.c --path fs {files}", input: example)
      == run_command(files, input: example)
  })
}
