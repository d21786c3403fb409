From mboxrd@z Thu Jan  1 00:00:00 1970
From: Ann Lee <ann@example.org>
Date: Tue, 5 Jan 2027 09:00:00 +0000
Subject: [PATCH] tinyfs: check for errors when flushing
Message-ID: <patch@example.org>

A failed flush was ignored, so fsync could report success.

Signed-off-by: Ann Lee <ann@example.org>
---
diff --git a/fs/tinyfs/file.c b/fs/tinyfs/file.c
--- a/fs/tinyfs/file.c
+++ b/fs/tinyfs/file.c
@@ -41,4 +41,6 @@ int tinyfs_fsync(struct inode *inode)
 	inode_lock(inode);
-	flush_pages(inode);
+	err = flush_pages_wait(inode);
+	if (err)
+		return err;
 	inode_unlock(inode);
 	return 0;
diff --git a/fs/tinyfs/super.c b/fs/tinyfs/super.c
--- a/fs/tinyfs/super.c
+++ b/fs/tinyfs/super.c
@@ -88,2 +88,4 @@ int tinyfs_sync_fs(struct super_block *sb)
-	flush_journal(sb);
+	err = flush_journal(sb);
+	if (err)
+		return err;
 	return 0;
-- 
2.43.0

From mboxrd@z Thu Jan  1 00:00:00 1970
From: Bo Chen <bo@example.org>
Date: Tue, 5 Jan 2027 11:30:00 +0000
Subject: Re: [PATCH] tinyfs: check for errors when flushing
Message-ID: <bo1@example.org>
In-Reply-To: <patch@example.org>
References: <patch@example.org>

On Tue, Jan 05, 2027 at 09:00:00AM +0000, Ann Lee wrote:
> +		return err;

This returns with the inode locked.

> -	flush_journal(sb);

Was this the last caller that ignored the result?

From mboxrd@z Thu Jan  1 00:00:00 1970
From: Ann Lee <ann@example.org>
Date: Tue, 5 Jan 2027 13:05:00 +0000
Subject: Re: [PATCH] tinyfs: check for errors when flushing
Message-ID: <ann1@example.org>
In-Reply-To: <bo1@example.org>
References: <patch@example.org> <bo1@example.org>

On Tue, Jan 05, 2027 at 11:30:00AM +0000, Bo Chen wrote:
> This returns with the inode locked.

Ouch. I'll add a goto.

From mboxrd@z Thu Jan  1 00:00:00 1970
From: Cy Diaz <cy@example.org>
Date: Wed, 6 Jan 2027 08:15:00 +0000
Subject: Re: [PATCH] tinyfs: check for errors when flushing
Message-ID: <cy1@example.org>
In-Reply-To: <patch@example.org>
References: <patch@example.org>

> +	if (err)

Maybe unlikely(err)?

Acked-by: Cy Diaz <cy@example.org>

From mboxrd@z Thu Jan  1 00:00:00 1970
From: Ann Lee <ann@example.org>
Date: Wed, 6 Jan 2027 09:40:00 +0000
Subject: Re: [PATCH] tinyfs: check for errors when flushing
Message-ID: <ann2@example.org>
In-Reply-To: <cy1@example.org>
References: <patch@example.org> <cy1@example.org>

> Maybe unlikely(err)?
>
> Acked-by: Cy Diaz <cy@example.org>

Will do, thanks.

