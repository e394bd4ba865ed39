# Notes

## Rules that always hold
Who may see and do what:
- A **visitor** can only join or sign in. Whoever joins is a family.
- A **family** reports what it lost, sees its own reports, short lists and claims, and claims finds from those lists. Once approved, it may ask for shipping. It sees nothing of another family's, and only it changes its reports.
- A **ranger** sees withheld details, open reports and claims, and decides, at every campground. Only rangers post and change finds. A ranger knows the answers, so can't report a loss or claim a find.
- A **head ranger** is a ranger who also keeps the list of campgrounds, says which of them ship, gives out roles, and may hand a find over without its code.

Suggestions:

1. An item found before a family last had theirs is never suggested to them.
2. A site is recognized in any spelling that "Sites" gives below, and never taken for one with another number or another loop.

Withheld details:

3. They're never shown to families, and never affect what's suggested or in what order. Nor is a family shown which ones were noted, or how well an answer agreed.
4. No find is posted or corrected whose description and spot spell out a whole withheld detail, in any spacing. The spot may have a detail that's nothing but the number of its site.
5. Nobody gives answers for a find after they could have seen its withheld details.

Claims:

6. A family has one set of answers for each find, whichever report has the claim. The form sends nothing until the family has confirmed, and nobody can change the answers afterward.
7. An answer that's the very same as the noted detail always agrees, and one that lacks a word that counts never does.
8. A find is only promised to a family whose claim is open, whose report isn't closed and whose account isn't disabled. No ranger decides their own claim, or hands over, ships or releases its find.

Getting it home:

9. Each find goes to at most one claimant, even when two rangers decide at once. It leaves only once, for the family that it's promised to, and under its present approval: on its code if it has one, on a head ranger's recorded word, or to the address that the family last gave.
10. A code is only shown to its family, and an address only to that family and rangers.
11. A find is never released unless it's overdue.
12. A find that's awaiting pickup or to be shipped is always found by its present code. A search changes nothing: the entries that it leaves keep their order, and the desk's three counts still cover everything.

README.md gives the known limits of these rules and of those below.

## Other rules that a user would notice

### Accounts
- Each account needs its own confirmed email address, and that's the only bar to a family opening a second.
- A find that was posted before someone last stopped being a ranger is never suggested or mailed to them, and a new claim to it is refused with the reason. That goes by the role, even for an invited ranger who never signed in. It doesn't affect a claim that they had already sent.
- A disabled family's reports aren't listed or counted as missing. It isn't mailed, and isn't sent what it missed once it's enabled.

### Finds
- A find needs at least one withheld detail. It can only be edited while it's on the shelf, and its kind can't change once it has a claim.
- A find that's donated, thrown away or posted by mistake is retired, and can be put back. Finds and campgrounds are never deleted.
- The description and spot are read together, so a find is refused if they spell out a detail between them. "12" or "#12" may be withheld at site 12, but not "$12", and the description may not have it.
- A detail that has only little words is refused if the description and spot have all of them, even an "A" that may be an article. If it has symbols too, those alone are enough, so "A ♥" is refused with "Necklace with ♥ charm".
- A day is refused as "not yet come" only if it hasn't begun anywhere on Earth. That goes for a report's days too.

### Reports and short lists
- A report lists 1 to 12 stays. A stay may still be going on, but must have begun, and at least one must end on or after the day the item was last had.
- A family can be looking for at most 20 things at once. It's looking until it closes the report or one of its claims is approved. Reports don't expire, and an account's claims and closed reports have no limit.
- A find fits a report if it's the same kind, and was found on or after the day they last had it, at a campground that they had reached by then and hadn't left before they last had it. There's no limit on how much later it was found.
- A short list has at most five finds. Each word that the family's title shares with the public description is a point, their own site is two, and ties go to the find made soonest after they left.

### Sites
- A text's site is the number after "site", "campsite", "space", "no." or "#", or else the number that the text begins with. If there are several, the first after one of the three words wins, and then the first after "no." or "#".
- A loop may come just before or after: a single letter, or "loop" and its letter or number. Case, spacing, hyphens and leading zeros don't matter.
- Two sites are the same if their numbers match, and their loops too where both give one. If the family's text has no such number, as with "Cedar cabin", the spot has to have each of its words, apart from little ones, "site" and "campsite".

### Claims
- Every claimant is asked the same five questions for a kind of item, and has to answer at least one. Any find that fits the report can be claimed, even if it has just dropped out of the top five.
- However the form is sent, it says how many questions are answered and that answers can't be changed, and asks. "Go back", Escape or a second Enter keeps what was typed, and the browser's Back leaves the form. A form with no answers is refused without asking.
- A claim keeps the trip as it was when it was sent, or last moved. It can be withdrawn until a ranger decides it, and closing a report withdraws its undecided claims.
- While the find is on the shelf, a withdrawn claim can be sent again or moved, and no other can. Each of the family's other reports that's still looking and that the find fits offers to take it over, even one that had set the find aside. It's then waiting under that report alone, and letters link there. Either way, it keeps the time that it was first sent.
- A claim that would be waiting is paused while its report is closed or its account is disabled. Rangers see why. It can be declined or withdrawn, and the desk and the list of finds don't count it. A family with a closed report is told, on its screen and in any letter about the claim, to reopen the report if it wants the find. An approval is never paused, and keeps its code, its deadline and any request for shipping.

### Deciding
- Rangers see each claimant's name and email address. Waiting and approved claims come first, and then paused ones. Among those, the best agreement leads, and then the claim that was sent first.
- A decision is refused if the find or its claims have changed since the ranger's screen showed them, as by a move, a pause or any change to a request for shipping, or if one of its claimants has since been given another find for the same item. A ranger who has seen that warning may still approve.
- Approving a claim shows other claimants "No longer available". An approval can be undone until the handover, which puts all of them back to waiting or paused.

### Agreement
- Each noted detail has an equal share of 100%, and a close answer earns half of its share. Claims are scored when they're shown, and the score decides nothing.
- Little words such as "the" don't count and earn nothing, and nor do those of the public description, in any spacing or order. The words of the spot do count, so "Keen" is close to "Keen sticker" for a find "In a Keen box".
- An answer with only some of the words that count is close, however long the detail is. So is a neighboring shade, a list of guesses or a denial.
- An answer is a list of guesses if it has the word "or" and the noted detail doesn't, if it adds a color or a number, or if it has more other words that count than right ones.
- If the noted detail has no number, then a number in the answer, with any letters joined to it, is left out of that. So "Apple iPhone 13" agrees with "Apple", though "Apple iPhone 12 or 13" is only close. A word that's needed to match the detail is never left out, so "Columbia1 Patagonia1 Marmot1" is only close to "Patagonia".
- A denial is a word such as "no", "never" or "isn't" that only one side has. It counts even if the public description has it too, unless it denies the same word there.
- A number has to be given whole, so 5 and 5.1 are only close to 1.5. If the noted detail has an initial or a symbol, an answer that brings in another is only close too, as "£20 bill" is to "$20 bill". A symbol or the letter A may be left out.
- A noted word of six letters or more, in any alphabet and counting any final s, may have one letter wrong, added or left out, even if that leaves the answer with five. That goes for a name too, but not for a word that has a digit. One word of the detail is never taken for a slip of another, and no more words are forgiven than the answer has slips. So "Daniel" agrees with "Daniela", but is only close to "Daniel and Daniela" or "Daniela and Daniele".

### Words, in both scoring and posting
- Words that one side runs together, and the other parts by spaces, dots, hyphens or apostrophes, are the same words. They have to be spelled exactly, but for a plural, so a slip is only forgiven in a word that both sides space alike. Two numbers are never run together.
- An apostrophe may be straight or curly. The s of a possessive is dropped, and "n't" is a denial.
- Little words alone don't spell another word, so "in a" isn't "Ina". The exceptions are an answer that's the whole detail spaced another way, as "AT" is for "A.T.", and public text that does the same to a detail of little words, as "O.N." does to "On".
- Currency and mathematical symbols count like any other symbol. Punctuation doesn't, and that includes - # % & * and @.

### Letters
- A family is emailed when a find joins its short list by being posted, corrected or put back on the shelf, when a ranger rules on its claim or ships its find, and when a find that it claimed is retired, or handed or shipped to someone else. Rangers can't add words of their own, which might give a detail away.
- One reminder is mailed at noon UTC three days before the last day to collect, if the find is then awaiting pickup. If the server is down at noon, it goes once the server is back.
- A letter that's held up says how things stand when it's sent. A suggestion is dropped if the find no longer fits, or the family has since claimed it or set it aside. A reminder is dropped if that approval has ended, or shipping is now requested.

### Pickup
- Each approval draws a random code, different from that find's last one. The family may pass it to a friend, and still sees it if it's made a ranger.
- A ranger may type the code in any spacing. A wrong one is refused and changes nothing, even from a head ranger.
- The family is told to collect by the 14th day after the day of approval, in UTC. The find is overdue from noon UTC on the day after that, when the last day has ended everywhere on Earth, except while shipping is requested. Cancelling a request doesn't move the deadline. An overdue family can still collect or ask for shipping.
- "Awaiting pickup" gives each deadline, earliest first, and marks the overdue. Of two with the same deadline, the find that was posted first leads.
- Releasing an overdue find is like undoing the approval, but the claim becomes "Not collected", and the family's letter says so. Otherwise it's treated as a declined claim, and can be reconsidered.
- An undo, a release or a handover in person ends the code, the deadline and any request for shipping, whose address is no longer shown. Each goes into the find's history, as shipping does.
- An approval from before there were codes has no code or deadline, so it's never overdue. It's listed first, and any ranger hands it over without a code. Its family may ask for shipping.

### Shipping
- No campground ships until a head ranger says that it does, and turning that off only stops new requests. Where the find's campground ships, the approved family's screen and letter offer that. Postage is settled outside the app.
- An address has up to 300 characters, and isn't blank. The family can change it or cancel until the find has left, and until then the code still works.
- A find whose shipping is requested is under "To ship" and not "Awaiting pickup", earliest request first. A changed address keeps its place, and a request that's cancelled and made again goes to the end.
- A tracking number is optional. With its spaces dropped, it has up to 40 letters (A to Z, in either case) and digits, and at least half are digits. Since the family sees it, it's refused if it spells out a whole withheld detail, either itself or by its runs of three or more letters, as "Lavender12345678" does.
- Shipping counts as a handover everywhere. The family and rangers see "Shipped", with the address and any number.

### Searching the desk
- Any ranger can type up to 100 characters in the desk's search box, and its three lists narrow as they type, while keeping up with changes. A blank box lists everything, and otherwise a list with no match says "Nothing matches."
- Each word that's typed has to begin a word of the entry's family name, description, campground or spot, or be its code, in any order and whatever the case or accents. A spot is searched as it's shown, so "site 14" finds one that was posted as "14". Addresses and other claimants' names aren't searched.
- Little words count like any others. Punctuation and symbols part words as a space does, and the s of a possessive is dropped. A search that isn't blank but has no letter or digit matches nothing.
- A code only matches once all six digits are typed, in any spacing, alone or among other words, so that a ranger can't work it out a digit at a time. A code that has ended finds nothing, and two finds with the same code are both listed.
- A search may have a code in it, so it's kept out of the page's address and isn't stored on the device.
