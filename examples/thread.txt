Subject: [PATCH] tinyfs: check for errors when flushing
From: Ann Lee <ann@example.org>, 2027-01-05 09:00 UTC

       A failed flush was ignored, so fsync could report success.

       Signed-off-by: Ann Lee <ann@example.org>
       ---
       diff --git a/fs/tinyfs/file.c b/fs/tinyfs/file.c
       --- a/fs/tinyfs/file.c
       +++ b/fs/tinyfs/file.c
       @@ -41,4 +41,6 @@ int tinyfs_fsync(struct inode *inode)
41 41          inode_lock(inode);
42     -       flush_pages(inode);
   42  +       err = flush_pages_wait(inode);
   43  +       if (err)
       ┏ UNCERTAIN: this could be on any of these
       ┃   - fs/tinyfs/file.c, new line 43 (added)
       ┃   - fs/tinyfs/super.c, new line 89 (added)
       ┃ Cy Diaz <cy@example.org>, 2027-01-06 08:15 UTC
       ┃ │ Maybe unlikely(err)?
       ┃ │
       ┃ │ Acked-by: Cy Diaz <cy@example.org>
       ┃   Ann Lee <ann@example.org>, 2027-01-06 09:40 UTC, answering Cy Diaz
       ┃   │ Will do, thanks.
       ┗
   44  +               return err;
       ┏ fs/tinyfs/file.c, new line 44 (added)
       ┃ Bo Chen <bo@example.org>, 2027-01-05 11:30 UTC
       ┃ │ This returns with the inode locked.
       ┃   Ann Lee <ann@example.org>, 2027-01-05 13:05 UTC, answering Bo Chen
       ┃   │ Ouch. I'll add a goto.
       ┗
43 45          inode_unlock(inode);
44 46          return 0;
       diff --git a/fs/tinyfs/super.c b/fs/tinyfs/super.c
       --- a/fs/tinyfs/super.c
       +++ b/fs/tinyfs/super.c
       @@ -88,2 +88,4 @@ int tinyfs_sync_fs(struct super_block *sb)
88     -       flush_journal(sb);
       ┏ fs/tinyfs/super.c, old line 88 (removed)
       ┃ Bo Chen <bo@example.org>, 2027-01-05 11:30 UTC
       ┃ │ Was this the last caller that ignored the result?
       ┗
   88  +       err = flush_journal(sb);
   89  +       if (err)
       ? UNCERTAIN: Cy Diaz's comment under fs/tinyfs/file.c, new line 43 (added) could be here
   90  +               return err;
89 91          return 0;
       --
       2.43.0

Approvals:
  Acked-by: Cy Diaz <cy@example.org>
