import ./report
import ./review { Review }
import ./samples { thread_of }

const subject = "[PATCH] fs: free the page"

// The patch is Ann's. Its message has an in-body From and a Cc, which a header may have too.
fn printed(replies: [(Str, Size, Str)]) -> Text {
  var thread = thread_of(replies)
  for edit post in thread.posts { post.mail.subject = subject }
  thread.posts[0].mail.lines.insert(0, "From: Ann <ann@example.org>")
  thread.posts[0].mail.lines.insert(3, "Cc: Cy <cy@example.org>")
  report.write(thread, Review.of(thread))
}

table Piece   | text: Str {
  blank       | ""
  words       | "It leaks."
  name        | "Ann,"
  mention     | "Ask dave@example.org"
  attribution | "On 5 Jan, Ann wrote:"
  signature   | "-- \nBo"
  cut         | "[...]"
  quote       | "> -\tput(page);"
  spaced      | ">\n> +\tif (err)"
  repeat      | "> +\t\treturn err;"
  in_body     | "> From: Ann <ann@example.org>"
  trailer     | "> Cc: Cy <cy@example.org>"
  fragment    | "> the page."
  pasted      | "> BUG: oops"
  copied      | "Free the page."
  tag         | "Acked-by: Bo"
  old_tag     | "Reviewed-by: Old Hand <old@example.org>"
  unmarked    | "From: Ann\nSent: Monday\n"
}

table Marked | text: Str {
  short      | "> -----Original Message-----\n> From: Ann\n> Sent: Tuesday"
  mailto     | "> From: A. Lee [mailto:ann@example.org]\n> Sent: Tuesday\n> To: Bo\n>"
  wrapped    | "> From: Ann\n> Sent: Tuesday\n> To: Bo; Di\n> van Dijk; Ed\n> Wu\n> Subject: x"
  lost_mark  | "> From: Ann\n> Sent: Tuesday\n> To: Bo\n<bo@example.org>; Di\n> Subject: x"
  last_cc    | "> From: Ann\n> Date: Tuesday\n> Subject: x\n> To: Bo;\n> Di <di@example.org>"
  as_patch   | "> From: Ann <ann@example.org>\n> Sent: Tuesday\n> Cc: Cy <cy@example.org>\n> Subject: x"
  long       | "> From: Ann\n> Sent: Tuesday\n> Subject: [PATCH] fs: free\n> the page\n> Importance: High"
  by_list    | "> ____________\n> *From:* fs@example.org On Behalf Of\n> Ann\n> *Sent:* Tuesday"
  german     | "> -----Ursprüngliche Nachricht-----\n> Von: Ann\n> Gesendet: Dienstag\n> Betreff: x"
}

test "a marked header of the answered mail changes nothing in the report" (
  above: List<Piece>,
  header: Marked,
  below: List<Piece>,
) {
  (before, after) = (above.map(piece => piece.text), below.map(piece => piece.text))
  expect printed([("Bo", 0, (before + [header.text] + after).join("\n"))])
    == printed([("Bo", 0, (before + after).join("\n"))])
}

test "a marked header changes nothing between any two things that a reply can have" {
  (above, header, below) = (each(Piece.all).text, each(Marked.all).text, each(Piece.all).text)
  expect printed([("Bo", 0, "{above}\n{header}\n{below}\nHm.")])
    == printed([("Bo", 0, "{above}\n{below}\nHm.")])
}
