# Replace each ? with a whole number (higher is better), or with must or skip.

@@ 6 67a26498 [Events] Bake sale
@@# 10 words, from Ann <ann@example.org>
Home-made cakes from $2.50, Saturday 10:00 at the village hall.

@@ 4 9618b5db [Events] Join the choir
@@# 16 words, from Dee <dee@example.org>
Fridays at 7:30. No audition.

@@ 8 a28aada2 [Lost pets] Grey tabby
@@# 10 words, from Bob <bob@example.org>
Smudge was last seen on Mill Lane. Please call 555-0142.

@@ skip 00e7b665 [Council] January meeting
@@# 14 words, from The clerk <clerk@example.org>
The council voted 5-2 to spend $12,000 on the footbridge.
Work starts in mid-March.

@@ must new [Council] From the minutes
The footbridge will be mended in March, for $12,000.
