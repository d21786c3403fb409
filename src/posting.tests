// Writes the mail of a series as it is in an mbox file, for other tests.

pub const ann = "Ann Lee <ann@example.org>"
pub const bo = "Bo Chen <bo@example.org>"
pub const cy = "Cy Diaz <cy@example.org>"
pub const di = "Di Wu <di@example.org>"

const flush_hunk = "@@ -10,2 +10,2 @@\n-\tflush(inode);\n+\tflush_wait(inode);\n \treturn 0;"

// `tags` go above the Signed-off-by.
pub fn patch_by(sender: Str, tags: Str = "", hunk: Str = flush_hunk) -> Text {
  "Wait for it.\n\n{tags}Signed-off-by: {sender}\n---\n--- a/f.c\n+++ b/f.c\n{hunk}"
}

// `minute` is past 09:00. `path` is the ids of the mails that it answers, from the top, and its
// own.
pub fn posted(sender: Str, minute: Int?, path: Str, subject: Str, text: Str) -> Text {
  ids = path.words().map(id => "<{id}@example.org>")
  above = ids[..ids.size - 1]
  var mail = "From mboxrd@z Thu Jan  1 00:00:00 1970\nFrom: {sender}\n"
  if minute is some(past) {
    mail.add("Date: Tue, 5 Jan 2027 09:{past.zero_pad(2)}:00 +0000\n")
  }

  mail.add("Subject: {subject}\nMessage-ID: {ids[above.size]}\n")
  if above.last() is some(parent) {
    mail.add("In-Reply-To: {parent}\nReferences: {above.join(" ")}\n")
  }

  "{mail}\n{text}\n\n"
}

// Takes off the separator and the closing blank line that `posted` writes for an mbox file.
pub fn as_single_mail(mail: Str) -> Text { (mail.cut('\n').1 else "").trim_suffix("\n") }

// A patch that Ann sends by itself at 09:00, with the id p.
pub data Sample { subject: Text, text: Text }

pub fn Sample.patch(self) -> Text { posted(ann, 0, "p", @subject, @text) }

// `path` is as for `posted`, but begins below the patch.
pub fn Sample.reply(self, sender: Str, minute: Int, path: Str, text: Str) -> Text {
  posted(sender, minute, "p {path}", "Re: {@subject}", text)
}

// It replaces one call with another.
pub const one_call = Sample { subject: "[PATCH] fs: wait for the flush", text: patch_by(ann) }

const checks_text = """
  Wait for it.

  Signed-off-by: Ann Lee <ann@example.org>
  ---
  diff --git a/fs/f.c b/fs/f.c
  --- a/fs/f.c
  +++ b/fs/f.c
  @@ -10,3 +10,6 @@
   \terr = flush(inode);
  +\tif (err)
  +\t\treturn err;
  +\tif (n > max)
   \t\tn = max;
   \treturn 0;
  """

// It adds two checks, so that a comment can be in the middle of its hunk.
pub const two_checks = Sample { subject: "[PATCH] fs: flush", text: checks_text }

// Returns the text of an Outlook reply about `two_checks`. The answered mail was sent at `minute`.
pub fn above_copy(words: Str, answered: Str, minute: Int, copied: Str) -> Text {
  """
    {words}

    -----Original Message-----
    From: {answered}
    Sent: Tuesday, January 5, 2027 9:{minute.zero_pad(2)} AM
    To: fs@example.org
    Subject: {if minute == 0 { "" } else { "RE: " }}[PATCH] fs: flush

    {copied}
    """
}

pub fn typed_below(text: Str, line: Str, words: Str) -> Text {
  text.replace("{line}\n", "{line}\n\n{words}\n\n")
}

pub const cy_approval = two_checks.reply(cy, 5, "c", "Reviewed-by: {cy}")
