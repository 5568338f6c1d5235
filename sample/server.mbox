From ann@example.com Mon Jan  6 09:00:00 2020
Message-ID: <minutes@example.com>
From: ann@example.com
Status: RO
Subject: Minutes
Content-Type: multipart/mixed; boundary=cut

--cut

The minutes are attached.
--cut
Content-Type: text/plain; name=minutes.txt
Content-Transfer-Encoding: base64

VGhlIG1lZXRpbmcgYWdyZWVkIHRvIGtlZXAgYmV0dGVyIGJhY2t1cHMuCg==
--cut--

From bob@example.com Tue Jan  7 14:30:00 2020
Message-ID: <lunch@example.com>
From: bob@example.com
Subject: Lunch
Content-Type: multipart/mixed; boundary=cut

--cut
Content-Type: text/plain; charset=utf-8

Meet at the caf=C3=A9 at noon.
--cut
Content-Type: text/plain; name=menu.txt

So