// Sorts mail into a thread for each patch.
import ./mail { Mail }
import ./patch
import ./people { SenderKey }

pub data Post {
  mail: Mail,
  parent: Size? = none,      // the nearest earlier post that it answers. The patch has none.
  has_gap: Bool = false,     // the mail that it answers directly isn't in the input
  by_subject: Bool = false,  // no id leads to its parent, so there may be no gap after all
}

pub fn Post.lacks_parent(self) -> Bool { @has_gap and not @by_subject }

// The first post is the patch or the cover letter.
pub data Thread { posts: List<Post> } where not posts.is_empty()

pub fn Thread.patch_mail(self) -> read Mail {
  claim result == @posts[0].mail  // Other claims name the patch by this function.

  @posts[0].mail
}

pub table Reason | message: Str {
  no_patch       | "it doesn't answer any patch in the input"
  same_id        | "a different mail has the same Message-ID"
}

pub data LeftOut { mail: Mail, reason: Reason }
pub data Sorted { threads: List<Thread> = [], left_out: List<LeftOut> = [] }

// Returns the posts that one answers, from its parent to the patch.
pub fn Thread.ancestors(self, post: Size) -> List<Size> {
  var found = List<Size>(), at = post
  while @posts[at].parent is some(parent) {
    found.push(parent)
    at = parent
  }

  found
}

fn has_diff(mail: Mail) -> Bool { not patch.parse(mail.lines).files.is_empty() }

fn begins_with(lines: [Text], start: [Text]) -> Bool {
  lines.join("\n").starts_with(start.join("\n").trim_end())
}

// A list may add a footer to its copy, which comes above a reply's attached diffs. And a copy may
// be cut short.
fn has_all_of(mail: Mail, other: Mail) -> Bool {
  (end, other_end) =
    (mail.lines.size - mail.attached_lines, other.lines.size - other.attached_lines)
  begins_with(mail.lines[..end], other.lines[..other_end])
    and begins_with(mail.lines[end..], other.lines[other_end..])
}

// What copies of a mail with no id have in common.
data Content { sender: SenderKey, sent: Moment?, subject: Text, text: Text }

// Whether a mail with no id was given before. `seen` has the parents of those that were, since the
// same words in answer to another mail are another comment. A copy may have lost its references.
fn is_repeat(mail: Mail, edit seen: Map<Content, Set<Text?>>) -> Bool {
  text = mail.lines.join("\n")
  contents = mail.author.keys().map(sender => Content {
    sender,
    sent: mail.sent,
    subject: mail.subject,
    text: text.trim_end(),
  })

  parent: Text? = mail.references.first()
  is_seen = contents.any(content => {
    seen.get(content) is some(parents)
      and (parent is none or parents.has(none) or parents.has(parent))
  })

  if not is_seen {
    for content in take contents { seen.get_or_insert(content, Set()).add(parent) }
  }

  is_seen
}

// Keeps the fullest copy of each mail.
fn without_copies(take mails: List<Mail>, edit left_out: List<LeftOut>) -> List<Mail> {
  var kept = List<Mail>(), by_id = Map<Text, Size>(), seen = Map<Content, Set<Text?>>()
  for mail in take mails {
    if mail.id is some(id) {
      if by_id.get(id) is some(first) {
        is_same_sender = mail.author.may_be(kept[first].author)
        if is_same_sender and has_all_of(kept[first], mail) { continue }
        if is_same_sender and has_all_of(mail, kept[first]) {
          kept[first] = mail
        } else {
          left_out.push(LeftOut { mail, reason: :same_id })
        }

        continue
      }

      by_id[id] = kept.size
    } else if is_repeat(mail, edit seen) {
      continue
    }

    kept.push(mail)
  }

  kept
}

// Takes the replies whose ids lead to no mail. A bare diff has no subject, so it could be what they
// answer only if they all have the same one.
fn answer_by_subject(
  mails: [Mail],
  patches: Set<Size>,
  strays: [Size],
  edit answers: List<List<Size>>,
) {
  by_topic =
    patches.keys().filter(at => not mails[at].subject.is_empty()).group_by(at => mails[at].topic())
  has_one_topic = Set.of(strays.map(at => mails[at].topic())).size == 1
  bare = patches.keys()
    .filter(at => has_one_topic and mails[at].subject.is_empty() and mails[at].id is none)
  for at in strays {
    var answered = (by_topic.get(mails[at].topic()) else []) + bare

    // If both have their ids and those don't match, the reply is to another posting of the patch.
    answered.retain(each => mails[each].id is none or mails[at].references.is_empty())
    if answered is [only] { answers[only].push(at) }
  }
}

// The patches of a series refer to its first mail. If one of them is missing or has no diff that
// can be read, its reviews and approvals mustn't pass to that mail.
fn continues(mail: Mail, ancestor: Mail) -> Bool {
  mail.topic() == ancestor.topic()
    or (mail.references.first() == ancestor.id and not mail.has_patch_subject())
}

// Returns the direct answers to each mail. A patch isn't an answer, even if it's sent as one.
fn find_answers(mails: [Mail], patches: Set<Size>) -> List<List<Size>> {
  var by_id = Map<Text, Size>(), answers = List.filled(mails.size, List<Size>())
  for at, mail in mails {
    if mail.id is some(id) { by_id[id] = at }
  }

  var strays = List<Size>()
  for at, mail in mails {
    if patches.has(at) { continue }
    if mail.references.filter_map(id => by_id.get(id)).first() is some(parent) {
      if continues(mail, mails[parent]) { answers[parent].push(at) }
    } else if mail.has_reply_subject() {
      strays.push(at)
    }
  }

  answer_by_subject(mails, patches, strays, edit answers)
  answers
}

fn gather(root: Size, mails: [Mail], answers: [List<Size>], edit used: Set<Size>) -> Thread {
  var posts: List<Post> = [Post { mail: mails[root] }], members: List<Size> = [root], next: Size = 0
  used.add(root)
  while members.get(next) is some(parent) {
    for answer in answers[parent] {
      if used.has(answer) { continue }
      used.add(answer)
      has_gap = mails[answer].references.first() != mails[parent].id
      by_subject = not mails[answer].references.any(id => id == mails[parent].id)
      posts.push(Post { mail: mails[answer], parent: next, has_gap, by_subject })
      members.push(answer)
    }

    next += 1
  }

  Thread { posts }
}

// Undated mail comes last. Sorts are stable, so ties stay in the order of the input.
pub fn date_order(sent: Moment?) -> (Bool, Moment) { (sent is none, sent else Moment.epoch()) }

pub fn sending_order(mail: Mail) -> (Bool, Moment) { date_order(mail.sent) }

pub fn sort(take input: List<Mail>) -> Sorted {
  var sorted = Sorted {}, patches = Set<Size>(), used = Set<Size>()
  var mails = without_copies(input, edit sorted.left_out)
  mails.sort_by(mail => sending_order(mail))
  for at, mail in mails {
    if mail.is_cover_letter() or (not mail.has_reply_subject() and has_diff(mail)) {
      patches.add(at)
    }
  }

  answers = find_answers(mails, patches)
  for root in patches { sorted.threads.push(gather(root, mails, answers, edit used)) }

  // Under a patch, a reply's diff is a suggestion. Elsewhere, as under a bug report, it's a patch.
  for at, mail in mails {
    if not used.has(at) and has_diff(mail) {
      sorted.threads.push(gather(at, mails, answers, edit used))
    }
  }

  for at, mail in mails {
    if not used.has(at) { sorted.left_out.push(LeftOut { mail, reason: :no_patch }) }
  }

  sorted.threads.sort_by(thread => sending_order(thread.patch_mail()))
  sorted
}
