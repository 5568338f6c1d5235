From ann@example.com Wed Jan  8 11:15:00 2020
Received: by mail.example.com
Message-ID: <deed@example.com>
From: ann@example.com
Subject: The deed
Lines: 2

Dear Bob,
The deed was