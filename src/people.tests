import server/scenarios { CommandResult }
import ./mail
import ./main { expect_run }
import ./posting { one_call }

test "a list's address doesn't make two people one" {
  bo = Person { name: "Bo via fs", address: "fs@a.org" }.own_keys()
  expect is_one_person(bo, Person { name: "Bo", address: "bo@a.org" }.own_keys())
  expect not is_one_person(bo, Person { name: "Cy via fs", address: "fs@a.org" }.own_keys())
}

fn sender(field: Str) -> Person { mail.parse_file("From: {field}\n\nHi")[0].author }

test "a sender has the same name and address however From is written" {
  address = each("bo@example.org", "bo at example.org")
  (written, name) =
    each(("Bo Chen", "Bo Chen"), ("\"Chen, Bo\"", "Chen, Bo"), ("=?utf-8?q?Zo=C3=AB?=", "Zoë"))
  field = each(
    "{written} <{address}>",
    "{written} (Acme) <{address}>",
    "{written} <{address}> (Acme)",
    "{address} ({written})",
    "{address}\n ( {written} ) (Acme)",
    "<{address}> ({written})",
    "({written}) <{address}>",
  )
  expect sender(field) == Person { name, address }
}

test "a name in parentheses may have more of them, and isn't taken from another name or address" {
  expect sender("bo at example.org (Chen, Bo (Acme))").name == "Chen, Bo (Acme)"
  expect sender(`bo@example.org (Bo :-\))`).name == "Bo :-)"
  expect sender("(Bo)").label() == "Bo" and sender("Bo Chen (Acme)").label() == "Bo Chen"
  expect sender(each("bo@example.org, cy@example.org (Cy)", "\"b(o)\"@example.org")).name == ""
}

test "a sender's name may be in parentheses" with scenarios {
  mails = [
    one_call.patch(),
    one_call.reply(
      "bo at example.org (Bo Chen)",
      10,
      "b",
      """
        > +\tflush_wait(inode);

        Fine.

        Reviewed-by: Bo Chen <bo@example.org>
        """,
    ),
  ]
  expected = """
    Subject: [PATCH] fs: wait for the flush
    From: Ann Lee <ann@example.org>, 2027-01-05 09:00 UTC

           Wait for it.

           Signed-off-by: Ann Lee <ann@example.org>
           ---
           --- a/f.c
           +++ b/f.c
           @@ -10,2 +10,2 @@
    10     -       flush(inode);
       10  +       flush_wait(inode);
           ┏ f.c, new line 10 (added)
           ┃ Bo Chen <bo at example.org>, 2027-01-05 09:10 UTC
           ┃ │ Fine.
           ┃ │
           ┃ │ Reviewed-by: Bo Chen <bo@example.org>
           ┗
    11 11          return 0;

    Approvals:
      Reviewed-by: Bo Chen <bo@example.org>

    """
  expect_run("", mails, CommandResult { stdout: expected })
}

test "a list's rewriting of the sender doesn't hide an approval" {
  sender = Person { name: "Bo Chen via fs", address: "fs@a.org" }
  expect sender.is_named_by("Bo Chen <bo@example.org>")
}
