# Reviews

## 2027-01-09, at 0c01000

**Tried,** on the built server, in Chromium and in scenes: strangers and visitors on a family's and a ranger's calls; a repeated call; 60 races of two approvals, and of shipping, a handover and a cancellation; a restart after a kill; double clicks, reloads, and changes under an open form or dialog; searches in seven writing systems, and one during an outage; odd dates; control characters in mail, and a relay that refuses one mailbox; about 80 pairs of a detail and an answer; and thousands of finds and reports. No find went to two families, no suggestion was too early, and nothing panicked. The desk's search did what NOTES.md says.

### Bugs, worst first

1. **A family's own site isn't recognized if it's written another way, so its item can miss the short list and the mail.**
   - Input: a family reports "Bunny", a toy, at site "B 14", from December 26 to 28. Five balls were found at that campground's "Beach" on the 28th. A ranger then posts "Stuffed rabbit", found at "B14" on the 29th.
   - Right: the rabbit is first, and the family is mailed. NOTES.md gives their own site two points "if its number and any letter match". That's what happens if they write "B-14".
   - Got: the five balls, and no mail about the rabbit.
   - These aren't "Same site" either (the family's, then the ranger's): "A14" and "A 14"; "A 14" and "A-14"; "B14" and "Loop B, site 14"; "Loop B site 14" and "B 14"; "14" and "Site-14"; "No. 14", "Space 14" or "14, by the lake" and "Site 14".
   - These wrongly are, and rangers see that badge on the claim too: "2" and "Site 14, 2 feet from the table"; "Loop 1 site 4" and "Loop 4 site 1".

2. **A withheld number can be posted in the spot, where families read it.**
   - Input: post a find whose withheld marking is "555 0123", with the spot "Under a note saying 555 0123". The same goes for "4417" with "Locker key 4417".
   - Right: it's refused, as it is if those words are in the description. NOTES.md refuses a find whose public text spells out a whole detail, with no exception, and this is no site number that matches by chance.
   - Got: it's posted, a family's short list shows the number, and copying it scores 100%.

3. **An answer with a different currency sign or other typed symbol "Agrees".**
   - Input: the noted detail "$20 bill" and the answer "£20 bill" or "€20 bill". Also "+2.50" and "-2.50", as for lenses; "# on the lid" and "@ on the lid"; "∞ charm" and "+ charm".
   - Right: "Close", as for "♥ charm" and "★ charm". NOTES.md says that if the noted detail has a symbol, an answer that brings in another is only close.
   - Got: "Agrees" for each.

### For the owner to decide
Each of these was seen. They're named gaps, or the notes allow them, but they could hurt someone.

- **A ranger can work out a code.** With 20 finds awaiting pickup, a script on the desk's search hit a code in 26 seconds, after 80,682 tries. A plain ranger then handed that find over, and the history shows an ordinary handover. The ticket settled this for handovers, but the search tries every find at once.
- **Posting can stop working.** With 3,000 shelved toys, each described in eight words, a post took 7 seconds with 800 open reports that fit. With 1,200 it failed, and nothing was saved. That's 3.6 million pairs, where README.md expected eight, and 60 accounts can make those reports. README.md's own example took 2.2 seconds here, and not 1.2.
- **A claimant who becomes a ranger can tilt that find.** Cy had answered wrongly and Di rightly. Once a ranger, Cy edited the withheld details to match his answers and declined Di. Other rangers then saw Cy at 100% and Di at 0%. The history names Cy for both, but doesn't say what was edited.
- **Posting a find again opens it to a former ranger.** Retiring and reposting is what the app advises for a wrong kind. Someone who was a ranger for the first posting, and stopped before the second, could claim it with the details.
- **Wrong answers that "Agree".** These are pairs of the noted detail and the answer.
  - Guesses: "The North Face" and "North Face, Columbia, Patagonia"; "Nike" and "Nike/Adidas"; "Mia on the tag" and "Mia Leo Ava on the tag".
  - Order: "Red with white stripes" and "White with red stripes"; "2 keys and 3 fobs" and "3 keys and 2 fobs"; "555-0123" and "0123-555"; "K.J." and "J.K.".
  - Another size: "Large" and "Extra large".
  - A name that's also a little word: "An on the tag" and "Leo on the tag".
- **A detail inside a longer word can be posted,** as with the brand "iPhone" and the description "iPhone13", or the size "12" and "Size12 boots".
- **Pressing Enter in the claim form's first field sends the family's one try,** with the other four answers blank and no confirmation.
- **Two cases leave a family without news.** An approval letter is dropped for good if the relay is down for over three days, while the deadline runs on. And a family that's told that a retired find is "no longer available" isn't told when it's put back, though its claim is waiting again.
- **A family that's made a ranger** is still mailed suggestions that it can't claim. Its first screen has no link to its reports, so it needs a letter's link to see its code or close one.
- **The desk's search needs a name's punctuation.** "obrien" doesn't find O'Brien, "kaiulani" doesn't find Kaʻiulani, and "mens" doesn't find "Men's jacket".
