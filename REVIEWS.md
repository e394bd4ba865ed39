# Reviews

## 2027-01-09, at 0c01000

**Tried,** on the built server, in Chromium and in scenes: strangers and visitors on a family's and a ranger's calls; a repeated call; 60 races of two approvals, and of shipping, a handover and a cancellation; a restart after a kill; double clicks, reloads, and changes under an open form or dialog; searches in seven writing systems, and one during an outage; odd dates; control characters in mail, and a relay that refuses one mailbox; about 80 pairs of a detail and an answer; and thousands of finds and reports. No find went to two families, no suggestion was too early, and nothing panicked. The desk's search did what NOTES.md says.

### Bugs, worst first

1. **A family's own site isn't recognized if it's written another way, so its item can miss the short list and the mail.**
   - Input: a family reports "Bunny", a toy, at site "B 14", from December 26 to 28. Five balls were found at that campground's "Beach" on the 28th. A ranger then posts "Stuffed rabbit", found at "B14" on the 29th.
   - Right: the rabbit is first, and the family is mailed. NOTES.md gives their own site two points "if its number and any letter match". That's what happens if they write "B-14".
   - Got: the five balls, and no mail about the rabbit.
   - These aren't "Same site" either (the family's, then the ranger's): "A14" and "A 14"; "A 14" and "A-14"; "B14" and "Loop B, site 14"; "Loop B site 14" and "B 14"; "14" and "Site-14"; "No. 14", "Space 14" or "14, by the lake" and "Site 14".
   - These wrongly are, and rangers see that badge on the claim too: "2" and "Site 14, 2 feet from the table"; "Loop 1 site 4" and "Loop 4 site 1".

2. **A withheld number can be posted in the spot, where families read it.**
   - Input: post a find whose withheld marking is "555 0123", with the spot "Under a note saying 555 0123". The same goes for "4417" with "Locker key 4417".
   - Right: it's refused, as it is if those words are in the description. NOTES.md refuses a find whose public text spells out a whole detail, with no exception, and this is no site number that matches by chance.
   - Got: it's posted, a family's short list shows the number, and copying it scores 100%.

3. **An answer with a different currency sign or other typed symbol "Agrees".**
   - Input: the noted detail "$20 bill" and the answer "£20 bill" or "€20 bill". Also "+2.50" and "-2.50", as for lenses; "# on the lid" and "@ on the lid"; "∞ charm" and "+ charm".
   - Right: "Close", as for "♥ charm" and "★ charm". NOTES.md says that if the noted detail has a symbol, an answer that brings in another is only close.
   - Got: "Agrees" for each.

### For the owner to decide
Each of these was seen. They're named gaps, or the notes allow them, but they could hurt someone.

- **A ranger can work out a code.** With 20 finds awaiting pickup, a script on the desk's search hit a code in 26 seconds, after 80,682 tries. A plain ranger then handed that find over, and the history shows an ordinary handover. The ticket settled this for handovers, but the search tries every find at once.
- **Posting can stop working.** With 3,000 shelved toys, each described in eight words, a post took 7 seconds with 800 open reports that fit. With 1,200 it failed, and nothing was saved. That's 3.6 million pairs, where README.md expected eight, and 60 accounts can make those reports. README.md's own example took 2.2 seconds here, and not 1.2.
- **A claimant who becomes a ranger can tilt that find.** Cy had answered wrongly and Di rightly. Once a ranger, Cy edited the withheld details to match his answers and declined Di. Other rangers then saw Cy at 100% and Di at 0%. The history names Cy for both, but doesn't say what was edited.
- **Posting a find again opens it to a former ranger.** Retiring and reposting is what the app advises for a wrong kind. Someone who was a ranger for the first posting, and stopped before the second, could claim it with the details.
- **Wrong answers that "Agree".** These are pairs of the noted detail and the answer.
  - Guesses: "The North Face" and "North Face, Columbia, Patagonia"; "Nike" and "Nike/Adidas"; "Mia on the tag" and "Mia Leo Ava on the tag".
  - Order: "Red with white stripes" and "White with red stripes"; "2 keys and 3 fobs" and "3 keys and 2 fobs"; "555-0123" and "0123-555"; "K.J." and "J.K.".
  - Another size: "Large" and "Extra large".
  - A name that's also a little word: "An on the tag" and "Leo on the tag".
- **A detail inside a longer word can be posted,** as with the brand "iPhone" and the description "iPhone13", or the size "12" and "Size12 boots".
- **Pressing Enter in the claim form's first field sends the family's one try,** with the other four answers blank and no confirmation.
- **Two cases leave a family without news.** An approval letter is dropped for good if the relay is down for over three days, while the deadline runs on. And a family that's told that a retired find is "no longer available" isn't told when it's put back, though its claim is waiting again.
- **A family that's made a ranger** is still mailed suggestions that it can't claim. Its first screen has no link to its reports, so it needs a letter's link to see its code or close one.
- **The desk's search needs a name's punctuation.** "obrien" doesn't find O'Brien, "kaiulani" doesn't find Kaʻiulani, and "mens" doesn't find "Men's jacket".

## 2027-01-09, a second look, at fbe25c6

The code is as it was for the review above, so its findings stand and aren't repeated here.

**Tried,** on the built server, in Chromium and in scenes: invitations and roles, with 60 races of two head rangers demoting each other; a demotion under open screens, and Back after another person signs in; the desk while an account is disabled and enabled 1,400 times; reports that are edited after a claim; lost replies to a ruling and a handover; data from two earlier versions, a journal that's cut short or missing, and two servers on one folder; phone screens, two-digit years and the farthest time zones; the finds table's filters; 20,000 finds, 5,000 accounts, and 3,000 closed reports on one account; 600 random steps in four tabs; and about 130 more pairs of a detail and an answer. No find went to two families, no suggestion was too early, no saved data was lost and nothing panicked. Backups weren't tried, since `stet deploy docker` needs a tool that wasn't installed.

### Bugs, worst first

1. **A slip of one letter isn't forgiven in many words of six or seven letters, so a wrong claim can lead the owner's.**
   - Input: post "Child's hoodie" with the color "Navy", the brand "Adidas" and the marking "Marcus". Ann answers "Navy", "Addidas" and "Markus". Bo answers "Blue", "Adidas" and "Leo".
   - Right: Ann has 100% and leads Bo's 50%. NOTES.md says that a word of six letters or more "may have one letter wrong, added or left out", and that this goes for names too. "Danial" does agree with "Daniel", and "Reebock" with "Reebok".
   - Got: "Differs" for both of Ann's slips. She has 33%, Bo's claim is first, and the desk names Bo.
   - These also get "Differs" (the noted detail, then the answer): "Thomas" and "Thommas" or "Tomas"; "Douglas" and "Duglas"; "Charles" and "Charls"; "Reebok" and "Rebok"; "Disney" and "Disny"; "Yellow" and "Yelow".

2. **A withheld detail that's a typed symbol or a little word can be posted in the description, and copying it scores 100%.**
   - Input: post "Necklace with ∞ charm", whose only withheld detail is the marking "∞". The same goes for "Hat with a $ on it" with "$", "Letter A necklace" with "A", and "On running shoes" with the brand "On".
   - Right: it's refused, as "Necklace with ♥ charm" is with "♥", and "Letter B necklace" with "B". NOTES.md refuses a find whose public text spells out a whole detail. A test lets "A" through in "A T-shirt", but there it's only an article.
   - Got: each is posted for families to read, and an answer that copies it shows 100%.

### For the owner to decide
Each of these was seen. The notes allow them or don't say, but they could hurt someone.

- **Rangers aren't told when a family's own correction rules its claim out.** Ann claimed a bear that was found on December 26, and then corrected "last had" to the 28th. Such a claim's card still says "last had Sat, Dec 26" and "Found during the stay", with no warning. Approving it mailed her a code and ended her search. If she withdraws such a claim instead, she's offered "Send again", which is then refused. Likewise, a report that was edited from a cap to a wallet stopped looking once the cap was approved.
- **A find that moves up into a short list is never mailed.** Five likelier balls kept a later "Flying disc" off a family's list. Once they were retired, the disc was its only suggestion, and no mail came. An empty list promises "We'll email you if something does."
- **Two buttons do lasting harm at one click, with no confirmation.**
  - "Make a ranger", on a family's row. Making them a family again closes every find so far to them for good, and their screen only says "Nothing new fits your trip yet."
  - "Undo approval", beside "Hand it over". It erases a request for shipping. After a new approval the family has to ask again, and neither letter says that its request has ended.
- **A second report for the same item hides both warnings about a claimant.** One account reported "Phone" twice, and claimed a different phone under each. After the first was approved, the second's card had neither "Also claimed" nor "already been given another find".
- **Any final s counts as a plural, and no other plural is known.** "Luca" agrees with "Lucas", "Marco" with "Marcos" and "Carlo" with "Carlos". But "Patches" differs from "Patch", "Fox" from "Foxes" and "Butterflies" from "Butterfly". So "Pajamas with butterflies" can be posted with the withheld marking "Butterfly".
- **A true answer "Differs" if it adds words to a detail that's only a symbol or a little word,** as "♥ on the lid" does for "♥", "A on the tag" for "A", and "On Cloud" for "On". "B on the tag" agrees with "B".
- **A family whose find is overdue isn't told so.** Its screen says "Ready to collect" and gives the day that has passed, with no word that the find may now be released.
- **Two campgrounds can look the same.** "Pine Flat" with two spaces is accepted beside "Pine Flat", and the menu shows them alike. A family that picks one is never offered the other's finds.
- **On a phone, a web address in a campground's pickup text runs off the screen,** and takes the rest of "It's yours!" with it.
