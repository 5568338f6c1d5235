From ann@example.com Wed Jan  8 11:15:00 2020
X-Gmail-Labels: Inbox,Deeds
Message-ID: <deed@example.com>
From: ann@example.com
Subject: The deed

Dear Bob,
The deed was signed on Monday.

