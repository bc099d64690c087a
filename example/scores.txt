# Replace each ? with a whole number (higher is better), or with must or skip.
6  67a26498  10 words  [Events] Bake sale
4  9618b5db  16 words  [Events] Choir
8  a28aada2  10 words  [Lost pets] Grey tabby
7  00e7b665  14 words  [Council] January meeting
