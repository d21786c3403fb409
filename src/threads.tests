import server/scenarios { CommandResult }
import ./main { expect_run }
import ./people { Person }
import ./posting { bo, cy, di, one_call }

const diff: List<Text> = ["--- a/x", "+++ b/x", "@@ -1 +1 @@", "-a", "+b"]

fn patch_mail(id: Str) -> Mail { Mail { id, subject: "[PATCH] x", lines: diff } }

fn reply(id: Str, take references: List<Text>) -> Mail {
  Mail { id, references, subject: "Re: [PATCH] x", lines: [id] }
}

// Writes each thread as its posts, each with its parent after "<", or after "~" if there's a gap.
fn outline(take mails: List<Mail>) -> Text {
  sorted = sort(mails)
  threads = sorted.threads.map(
    thread => thread.posts
      .map(post => {
        parent = post.parent else return post.mail.id else "?"
        link = if post.has_gap { "~" } else { "<" }
        "{post.mail.id else "?"}{link}{thread.posts[parent].mail.id else "?"}"
      })
      .join(" ")
  )
  (threads + sorted.left_out.map(each => "{each.reason.name} {each.mail.id else "?"}")).join("; ")
}

test "replies follow their parents, in whatever order they're given" {
  expect outline([reply("b", ["a", "p"]), reply("a", ["p"]), patch_mail("p")]) == "p a<p b<a"
}

test "a reply to a missing mail goes under the nearest one that's there" {
  expect outline([patch_mail("p"), reply("b", ["lost", "p"])]) == "p b~p"
}

test "the reviews of a missing or unreadable patch don't pass to another of its series" {
  review = Mail { ..reply("a", ["p2", "p"]), subject: "Re: [PATCH 2/2] y" }
  expect outline([patch_mail("p"), review]) == "p; no_patch a"
  no_diff = Mail { id: "p2", references: ["p"], subject: "[PATCH 2/2] y" }
  expect outline([patch_mail("p"), no_diff, review]) == "p; no_patch p2; no_patch a"
}

test "an unreadable patch keeps its reviews even if its subject doesn't say PATCH" {
  no_diff = Mail { id: "p2", references: ["p"], subject: "[RFC 2/2] y" }
  review = Mail { ..reply("a", ["p2", "p"]), subject: "Re: [RFC 2/2] y" }
  expect outline([patch_mail("p"), no_diff, review]) == "p; no_patch p2; no_patch a"
}

test "a direct reply may change the subject" {
  expect outline([patch_mail("p"), Mail { ..reply("a", ["p"]), subject: "A leak" }]) == "p a<p"
}

test "a cover letter has its own thread" {
  cover = Mail { id: "c", subject: "[PATCH 0/1] x" }
  first = Mail { ..patch_mail("p"), references: ["c"] }
  expect outline([cover, first, reply("a", ["c"]), reply("b", ["p", "c"])]) == "c a<c; p b<p"
}

test "a new version is its own thread, and a suggested diff isn't" {
  second = Mail { ..patch_mail("v2"), references: ["p"], subject: "[PATCH v2] x" }
  suggestion = Mail { ..reply("a", ["p"]), lines: diff }
  expect outline([patch_mail("p"), second, suggestion, reply("b", ["v2", "p"])]) == "p a<p; v2 b<v2"
}

test "a review with a suggested diff isn't a patch, if its Re: is in another language" {
  suggestion = Mail { ..reply("a", ["p"]), subject: "Antw: [PATCH] x", lines: diff }
  expect outline([patch_mail("p"), suggestion]) == "p a<p"
}

test "a patch to the subsystem fw isn't a forwarded mail" {
  second = Mail { ..patch_mail("q"), references: ["p"], subject: "[PATCH 2/2] fw: load it" }
  review = Mail { ..reply("a", ["q"]), subject: "Re: {second.subject}" }
  expect outline([patch_mail("p"), second, review]) == "p; q a<q"
}

test "a fix that answers a bug report is a patch" {
  fix = Mail { ..reply("fix", ["bug"]), lines: diff }
  expect outline([Mail { id: "bug" }, fix, reply("a", ["fix"])]) == "fix a<fix; no_patch bug"
}

test "patches are oldest first, even one that was sent as a reply" {
  fix = Mail { ..reply("fix", ["bug"]), lines: diff, sent: Moment.from_seconds(1) }
  expect outline([Mail { ..patch_mail("p"), sent: Moment.from_seconds(2) }, fix]) == "fix; p"
}

test "the subject is used only where ids are missing, and only if one patch has it" {
  expect outline([Mail { ..patch_mail("p"), id: none }, reply("a", ["p"])]) == "? a~?"
  expect outline([Mail { lines: diff }, reply("a", ["p"])]) == "? a~?"
  expect outline([patch_mail("p"), reply("a", [])]) == "p a~p"
  expect outline([patch_mail("p"), reply("a", ["resent"])]) == "p; no_patch a"
  expect outline([patch_mail("p"), patch_mail("q"), reply("a", [])]) == "p; q; no_patch a"
}

test "a bare diff doesn't take the reviews of two patches" {
  other = Mail { ..reply("b", ["q"]), subject: "Re: [PATCH] y" }
  expect outline([Mail { lines: diff }, reply("a", ["p"]), other]) == "?; no_patch a; no_patch b"
  expect outline([
    Mail { id: "p", lines: diff },
    reply("a", ["p"]),
    Mail { ..other, references: [] },
  ]) == "p a<p; no_patch b"
}

test "a second copy is dropped, and another mail with the same id is reported" {
  first = reply("a", ["p"])
  expect outline([patch_mail("p"), first, Mail { ..first, lines: ["a", "footer"] }]) == "p a<p"
  expect outline([patch_mail("p"), first, Mail { ..first, lines: ["z"] }]) == "p a<p; same_id a"
}

test "the fuller copy of a mail is kept, whichever comes first" {
  full = Mail { ..reply("a", ["p"]), lines: ["Fine.", "But it leaks."] }
  short = Mail { ..full, lines: full.lines.first_items(each(0, 1)) }
  expect sort([patch_mail("p"), short, full]) == sort([patch_mail("p"), full])
  expect sort([patch_mail("p"), full, short]) == sort([patch_mail("p"), full])
}

test "a list's footer doesn't make two mails of a reply with an attached diff" {
  direct = Mail {
    ..reply("a", ["p"]),
    lines: ["See v2.", ""] + diff,
    attached_lines: diff.size + 1,
  }

  listed = Mail { ..direct, lines: ["See v2.", "footer", ""] + diff }
  expect sort([patch_mail("p"), direct, listed]) == sort([patch_mail("p"), listed])
  expect sort([patch_mail("p"), listed, direct]) == sort([patch_mail("p"), listed])
}

type Id = Int where 0 <= it <= 5

test "each mail is in one thread or is reported, even if references go in circles" (
  shapes: List<(List<Id>, Bool, Bool)>,
) {
  var mails = List<Mail>()
  for at, (references, is_reply, with_diff) in shapes {
    var mail = reply("{at}", references.map(id => "{id}"))
    if not is_reply { mail.subject = "[PATCH] x" }
    if with_diff { mail.lines = diff }
    mails.push(mail)
  }

  sorted = sort(mails)
  ids = sorted.threads.flat_map(thread => thread.posts.map(post => post.mail.id))
    + sorted.left_out.map(each => each.mail.id)
  expect ids.size == mails.size and mails.all(mail => ids.has(mail.id))
}

// How people label the patches of a series. N is the patch's number.
table Label  | text: Str {
  usual      | "[PATCH N/9]"
  lower_case | "[patch N/9]"
  rfc        | "[RFC N/9]"
  version    | "[v2,N/9]"
  listed     | "[fs-dev] [N/9]"
  joined     | "[RESEND-PATCH]"
  bare_rfc   | "[RFC]"
}

type Arrival = readable | unreadable | missing

test "in a series, a review is under its own patch or is left out" (
  label: Label,
  later: List<Arrival>,
) {
  arrivals = List.filled(1, Arrival.readable) + later
  var mails = List<Mail>()
  for at, arrival in arrivals {
    subject = "{label.text.replace("N/", "{at + 1}/")} step {at}"
    var mail = Mail { id: "p{at}", subject, references: if at == 0 { [] } else { ["p0"] } }
    if arrival == :readable { mail.lines = diff }
    if arrival != :missing { mails.push(mail) }
    mails.push(Mail { ..reply("on p{at}", ["p{at}", "p0"]), subject: "Re: {subject}" })
  }

  threads = sort(mails).threads
  expect threads.size == arrivals.count(arrival => arrival == :readable)
  for thread in threads {
    expect thread.posts[1..].map(post => post.mail.id) == ["on {thread.posts[0].mail.id else ""}"]
  }
}

test "whichever headers are missing, a patch's reviews all have one subject" (
  patches: List<(Id, Bool, Bool)>,
  reviews: List<(Id, Bool)>,
) {
  var mails = List<Mail>()
  for (number, has_id, has_subject) in patches {
    mails.push(Mail {
      id: if has_id { "p{number}" } else { none },
      subject: if has_subject { "[PATCH] {number}" } else { "" },
      lines: diff,
    })
  }

  for (number, has_references) in reviews {
    references: List<Text> = if has_references { ["p{number}"] } else { [] }
    mails.push(Mail { references, subject: "Re: [PATCH] {number}" })
  }

  for thread in sort(mails).threads {
    subjects = thread.posts.map(post => "{post.mail.subject.trim_prefix("Re: ")}")
    expect Set.of(subjects.filter(subject => not subject.is_empty())).size <= 1
  }
}

// `person` is the same for those who are one person.
table Sender | name: Str        | address: Str     | person: Int {
  bo         | "Bo Chen"        | "bo@example.org" | 0
  bo_listed  | "bo chen via fs" | "fs@example.org" | 0
  cy         | "Cy"             | "cy@example.org" | 1
  cy_bare    | ""               | "CY@example.org" | 1
  di_bare    | ""               | "di@example.org" | 2
  unknown    | ""               | ""               | 3
}

fn reply_from(sender: Sender, id: Text?, size: Int) -> Mail {
  Mail {
    ..reply("", ["p"]),
    id,
    author: Person { name: sender.name, address: sender.address },
    lines: List<Text>.filled(size, "No."),
  }
}

test "of two mails with one id, only one sender's copy goes unreported" {
  (first, second) = (each(Sender.all), each(Sender.all))
  mails = [reply_from(first, "a", each(1, 2)), reply_from(second, "a", each(1, 2))]
  sorted = sort([patch_mail("p"), mails[0], mails[1]])
  kept = sorted.threads[0].posts[1..].map(post => post.mail)
  if first.person == second.person {
    expect kept == [mails[if mails[1].lines.size > mails[0].lines.size { 1 } else { 0 }]]
    expect sorted.left_out.is_empty()
  } else {
    expect kept == [mails[0]] and sorted.left_out == [LeftOut { mail: mails[1], reason: :same_id }]
  }
}

test "each mail with no id is kept once, however often it's given" (
  shapes: List<(Sender, Bool, Bool, Bool)>,
) {
  var mails: List<Mail> = [patch_mail("p")], different = Set<(Int, Bool, Bool, Bool)>()
  for (sender, is_dated, is_renamed, is_long) in shapes {
    var mail = reply_from(sender, none, if is_long { 2 } else { 1 })
    if is_dated { mail.sent = Moment.epoch() }
    if is_renamed { mail.subject = "Re: a leak" }
    mails.push(mail)
    different.add((sender.person, is_dated, is_renamed, is_long))
  }

  sorted = sort(mails + mails)
  expect sorted.threads[0].posts.size == 1 + different.size and sorted.left_out.is_empty()
}

test "a mail with no id isn't a copy if it answers another mail, but may have lost its references" {
  first = reply_from(:bo, none, 1)
  (p, q) = (patch_mail("p"), Mail { ..patch_mail("q"), subject: "[PATCH] y" })
  expect outline([p, q, first, Mail { ..first, references: ["q"] }]) == "p ?<p; q ?<q"
  expect outline([p, first, Mail { ..first, references: [], lines: ["No.", ""] }]) == "p ?<p"
  expect outline([p, Mail { ..first, references: [] }, first]) == "p ?~p"
}

test "another sender's mail with the same id is reported, and a copy with no id isn't printed"
    with scenarios {
  without_id = one_call.reply(di, 30, "d", "> +\tflush_wait(inode);\n\nWhy?")
    .replace("Message-ID: <d@example.org>\n", "")
  mails = [
    one_call.patch(),
    one_call.reply(bo, 10, "r", "> +\tflush_wait(inode);\n\nNo."),
    one_call.reply(cy, 20, "r", "> +\tflush_wait(inode);\n\nNo. Wait, yes."),
    without_id,
    without_id,
  ]
  expected = """
    Subject: [PATCH] fs: wait for the flush
    From: Ann Lee <ann@example.org>, 2027-01-05 09:00 UTC

           Wait for it.

           Signed-off-by: Ann Lee <ann@example.org>
           ---
           --- a/f.c
           +++ b/f.c
           @@ -10,2 +10,2 @@
    10     -       flush(inode);
       10  +       flush_wait(inode);
           ┏ f.c, new line 10 (added)
           ┃ Bo Chen <bo@example.org>, 2027-01-05 09:10 UTC
           ┃ │ No.
           ┗
           ┏ f.c, new line 10 (added)
           ┃ Di Wu <di@example.org>, 2027-01-05 09:30 UTC
           ┃ │ Why?
           ┗
    11 11          return 0;

    Approvals: none

    """
  stderr = "review-comments: \"Re: [PATCH] fs: wait for the flush\" from {cy}: "
    + "left out, as a different mail has the same Message-ID\n"
  expect_run("", mails, CommandResult { exit_code: 1, stdout: expected, stderr })
}
