// A patch, and a short way to write a thread about it, for other tests.
import ./mail { Mail }
import ./people { Person }
import ./threads { Post, Thread }

pub const patch_text = """
  Free the page.

  Reviewed-by: Old Hand <old@example.org>
  Signed-off-by: Ann <ann@example.org>
  ---
  diff --git a/fs/a.c b/fs/a.c
  --- a/fs/a.c
  +++ b/fs/a.c
  @@ -10,3 +20,5 @@ int first(void)
   \tlock();
  -\tput(page);
  +\terr = release_and_wait(page, mapping, flags);
  +\tif (err)
  +\t\treturn err;
   }
  diff --git a/fs/b.c b/fs/b.c
  --- a/fs/b.c
  +++ b/fs/b.c
  @@ -50,2 +50,4 @@ int second(void)
   \terr = sync();
  +\tif (err)
  +\t\treturn err;
   }
  --
  2.43.0
  """

// What Outlook writes above its copy of the patch.
pub const outlook_header: Text = "-----Original Message-----\nFrom: Ann\nSent: Tuesday\n\n"

pub fn mail_from(name: Str, text: Str) -> Mail {
  Mail {
    author: Person { name, address: "{name.lower_ascii()}@example.org" },
    lines: text.lines().map(line => "{line}"),
  }
}

// Each reply is its author, the post that it answers (0 for the patch), and its text.
pub fn thread_of(replies: [(Str, Size, Str)]) -> Thread {
  var posts: List<Post> = [Post { mail: mail_from("Ann", patch_text) }]
  for (name, parent, text) in replies { posts.push(Post { mail: mail_from(name, text), parent }) }
  Thread { posts }
}

// The same, with each mail sent a second after the one before it, from second 0.
pub fn dated_thread_of(replies: [(Str, Size, Str)]) -> Thread {
  var thread = thread_of(replies)
  for at in 0..thread.posts.size { thread.posts[at].mail.sent = Moment.from_seconds(at) }
  thread
}

pub fn cover_letter_of(replies: [(Str, Size, Str)]) -> Thread {
  var thread = dated_thread_of(replies)
  thread.posts[0].mail.subject = "[PATCH 0/2] fs: pages"
  thread.posts[0].mail.lines = ["These 2 patches free it."]
  thread
}
