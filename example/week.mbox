From ann@example.org Mon Jan  4 09:12:00 2027
From: Ann <ann@example.org>
Subject: [Events] Bake sale

Home-made cakes from $2.50, Saturday 10:00 at the village hall.

From bob@example.org Mon Jan  4 18:40:00 2027
From: Bob <bob@example.org>
Subject: Lost pets: Grey tabby
Content-Type: multipart/mixed; boundary=part

--part
Content-Type: text/plain

Smudge was last seen on Mill Lane. Please call 555-0142.
--part
Content-Type: image/png; name=smudge.png
Content-Transfer-Encoding: base64

iVBORw0KGgo=
--part--

From clerk@example.org Tue Jan  5 11:05:00 2027
From: The clerk <clerk@example.org>
Subject: [Council] January meeting

The council voted 5-2 to spend $12,000 on the footbridge.
Work starts in mid-March.

From dee@example.org Wed Jan  6 08:30:00 2027
From: Dee <dee@example.org>
Subject: Fwd: [events] Choir

New voices are welcome on Fridays at 7:30. There's no audition,
and you needn't read music.
