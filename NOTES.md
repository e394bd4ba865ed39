# Notes

## Rules that always hold
Who may see and do what:
- A **visitor** can only join or sign in. Whoever joins is a family.
- A **family** reports what it lost, sees its own reports, short lists and claims, and claims finds from those lists. Once approved, it may ask for shipping. It sees nothing of another family's.
- A **ranger** posts finds, sees withheld details, open reports and claims, and decides, at every campground. A ranger knows the answers, so can't report a loss or claim a find.
- A **head ranger** is a ranger who also keeps the list of campgrounds, says which of them ship, gives out roles, and may hand a find over without its code.

From the brief:
1. An item found before a family last had theirs is never suggested to them.
2. Withheld details are never shown to families. Nor is which ones were noted, or how well an answer agreed.
3. Withheld details never affect what's suggested to a family, or in what order.
4. Each find goes to at most one claimant, even when two rangers decide at once.

So that those mean something:

5. A family has one set of answers for each find, whichever report has the claim, and nobody can change them afterward.
6. A find is only promised to a family whose claim is open, and no ranger approves their own claim.
7. A find is only handed over or shipped to the family that it was promised to, and that's final.
8. Only rangers change finds and withheld details, and only a family changes its own reports.
9. Nobody gives answers for a find after they could have seen its withheld details.
10. A claim is never approved while its report is closed or its account is disabled.

So that a wrong guess doesn't lead:

11. An answer that lacks a word that counts in the noted detail never shows "Agrees".
12. An answer that's the very same as the noted detail always agrees.

So that a find gets home:

13. A find leaves only once, and only under its present approval: on its code if it has one, on a head ranger's recorded word, or to the address that the family last gave.
14. A code is only shown to its family, and an address only to that family and rangers.
15. A find is never released unless it's overdue.

So that a ranger can look someone up:

16. A find that's awaiting pickup or to be shipped is always found by its present code.
17. A search changes nothing: the entries that it leaves keep their order, and the desk's three counts still cover everything.

So that an owner isn't missed:

18. A site is recognized in any spelling that README.md gives, and never taken for one with another number or another loop.
19. The claim form sends nothing until the family has confirmed.

So that a detail can't be copied:

20. No find is posted or corrected whose description or spot spells out a whole withheld detail, in any spacing. The spot may have a detail that's nothing but the number of its site, and README.md gives the check's limits.

## Other rules that a user would notice
- Each account needs its own confirmed email address, and that's the only bar to a family opening a second.
- A find needs at least one withheld detail. Its description and spot are read together, so it's refused if they spell one out between them. "12" or "#12" may be withheld at site 12, but not "$12", and the description may not have it. A find that's already posted stays as it is, but a correction has to pass today's check.
- A detail that has only symbols and little words is refused if the description and spot have all of them, even an "A" that may be an article. If it has symbols, they're enough, so "A ♥" is refused with "Necklace with ♥ charm".
- Currency and mathematical signs are symbols like any other, in scoring too, so "£20 bill" is only close to "$20 bill". Punctuation isn't, and that includes - # % & * and @.
- A find can only be edited while it's on the shelf. Finds and campgrounds are never deleted.
- A day is refused as "not yet come" only if it hasn't begun anywhere on Earth.
- A report lists 1 to 12 stays. A stay may still be going on, but must have begun, and at least one must end on or after the day the item was last had.
- A family can be looking for at most 20 things at once. Reports don't expire, and an account's claims and closed reports have no limit.
- A find could be a family's if it's the same kind, and was found on or after the day they last had it, at a campground that they had reached by then and hadn't left before they last had it. A find from that very day is suggested, and there's no limit on how much later it was found.
- A short list has at most five finds. Each word that the family's title shares with the public description is a point, their own site is two, and ties go to the find made soonest after they left.
- Every claimant is asked the same five questions for a kind of item, and has to answer at least one. Any find that fits the report can be claimed, even if it has just dropped out of the top five.
- However the claim form is sent, it asks first, saying how many of the five questions are answered and that answers can't be changed. "Go back", Escape or a second Enter sends nothing, and keeps what was typed. The browser's Back sends nothing either, but leaves the form. A form with no answers is refused without asking.
- A find that was posted before someone last stopped being a ranger is never suggested or mailed to them, and a new claim to it is refused with the reason. That goes by the role, even for an invited ranger who never signed in. Later finds are open to them, and a claim that they had already sent is like any other.
- A claim keeps the trip as it was when it was sent, or last moved. It can be withdrawn until a ranger decides it, and sent again only with the same answers, which is only offered while the find is on the shelf. Closing a report withdraws its undecided claims.
- A withdrawn claim can move, however it was withdrawn, and no other can. While the find is on the shelf, each of the family's other reports that's still looking and that the find fits offers to take it over, even one that had set the find aside. It's then waiting under that report alone, with its answers and the time that it was first sent, and letters link there.
- Agreement is a guide, and decides nothing. Each noted detail has an equal share of 100%, and a close answer earns half of its share. Claims are scored when they're shown, so older ones follow today's rules.
- Little words such as "the", and those of the public description, don't count and earn nothing. An answer with only some of the words that count is close, however long the detail is. So is a neighboring shade, a denial or a list of guesses.
- The words of a find's spot count like any others, though families are shown them. So "Keen" is close to "Keen sticker" for a find "In a Keen box".
- A denial is a word such as "no", "never" or "isn't" that only one side has. It counts even if the public description has it too, unless it denies the same word there.
- A noted word of six letters or more, in any alphabet and counting any final s, may have one letter wrong, added or left out, even if that leaves the answer with five. A shorter one may not, and nor may one that has a digit. That goes for a long name too, so "Daniela" agrees with "Daniel". But one word of the detail is never taken for a slip of another, and one word of an answer never for a slip of two, so "Daniel" is only close to "Daniel and Daniela" or "Daniela and Daniele".
- An answer is a list of guesses if it has the word "or" and the noted detail doesn't, if it adds a color or a number, or if it has more other words that count than right ones. An "or" between numbers is no different, so "Apple iPhone 12 or 13" is only close to "Apple".
- If the noted detail has no number, then a number in the answer, with any letters joined to it, isn't a guess and isn't counted among the answer's other words. So "Apple iPhone 13" agrees with "Apple". But a word that's needed to match the detail is a guess like any other, so "Columbia1 Patagonia1 Marmot1" is only close to "Patagonia".
- A number has to be given whole, so 5 and 5.1 are only close to 1.5. If the noted detail has an initial or a symbol, an answer that brings in another is only close too. A symbol or the letter A may still be left out.
- Words that one side runs together, and the other parts by spaces, dots or hyphens, are the same words. They have to be spelled exactly, but for a plural: a slip is only forgiven in a word that both sides space alike. Two numbers are never run together, and words of the public description earn nothing in any spacing or order.
- An apostrophe inside a word, straight or curly, parts it as a hyphen does, both in scoring and in posting. But the s of a possessive is dropped, and "n't" is a denial.
- Little words alone don't spell another word, so "in a" isn't "Ina". The exceptions are an answer that's the whole detail spaced another way, as "AT" is for "A.T.", and public text that does the same to a detail of little words, as "O.N." does to "On".
- A find's kind can't change once it has a claim. Rangers see each claimant's name and email address.
- A claim that would be waiting is paused while its report is closed or its account is disabled. Rangers see why, and it's listed after the waiting claims. It can be declined or withdrawn, but not approved, and the desk and the list of finds don't count it. A family with a closed report is told, on its screen and in any letter about the paused claim, to reopen the report if it wants the find. An approval that was already made stands, with its code, its deadline and any request for shipping.
- A disabled family's reports aren't listed or counted as missing.
- A decision is refused if the find or its claims have changed since the ranger's screen showed them, as by a move, a pause or any change to a request for shipping, or if one of its claimants has since been given another find for the same item. A ranger who has seen that warning may still approve.
- Approving a claim ends that report's search, and shows other claimants "No longer available". An approval can be undone until the handover, which puts all of them back to waiting or paused.
- A find that's donated, thrown away or posted by mistake is retired, and can be put back.
- A family is emailed when a find joins its short list by being posted, corrected or put back on the shelf, when a ranger rules on its claim or ships its find, and when a find that it claimed is retired, or handed or shipped to someone else. A letter that's held up says how things stand when it's sent, and a suggestion is dropped if the find no longer fits, or the family has since claimed it or set it aside. Rangers can't add words of their own, which might give a detail away.

### Getting it home
- Each approval draws a random six-digit code, different from that find's last one. The family gets it on its screen and in the approval letter, and may pass it to a friend. Someone who is made a ranger still sees their own, and can't hand that find over, ship it or release it.
- To hand a find over, a ranger types the code, in any spacing. A wrong one is refused and changes nothing, even from a head ranger. Wrong ones aren't limited or recorded. A head ranger may hand over without a code, and the history says so.
- The family is told to collect by the 14th day after the day of approval, in UTC. The find is overdue from noon UTC on the day after that, when the last day has ended everywhere on Earth, except while shipping is requested. Cancelling a request doesn't move the deadline. An overdue family can still collect or ask for shipping.
- One reminder is mailed at noon UTC three days before the last day, if the find is then awaiting pickup. If the server is down at noon, it goes once the server is back. One that's held up is dropped if that approval has since ended, or shipping is now requested.
- "Awaiting pickup" gives each deadline, earliest first, and marks the overdue. Of two with the same deadline, the find that was posted first leads.
- A ranger may release an overdue find. That's like undoing the approval, but the claim becomes "Not collected", and the family's letter says so. Otherwise it's treated as a declined claim, and can be reconsidered.
- No campground ships until a head ranger says that it does, and turning that off only stops new requests. Where the find's campground ships, the approved family's screen and letter offer that. Postage is settled outside the app.
- An address has up to 300 characters, and isn't blank. The family can change it or cancel until the find has left, and until then the code still works.
- A find whose shipping is requested is under "To ship" and not "Awaiting pickup", earliest request first. A changed address keeps its place, and a request that's cancelled and made again goes to the end.
- A tracking number is optional. With its spaces dropped, it has up to 40 letters (A to Z, in either case) and digits, and at least half are digits. Since the family sees it, it's refused if it spells out a whole withheld detail, either itself or by its runs of three or more letters, as "Lavender12345678" does.
- Shipping counts as a handover everywhere. The family is mailed, and sees "Shipped" with the address and any number, as do rangers. Shipping and releasing go into the history.
- An undo, a release or a handover in person ends the code, the deadline and any request, whose address is no longer shown.
- An approval from before there were codes has no code or deadline, so it's never overdue. It's listed first, and any ranger hands it over without a code. Its family may ask for shipping.

### Searching the desk
- Any ranger can type up to 100 characters in the desk's search box, and its three lists narrow as they type. A blank box lists everything, and otherwise a list with no match says "Nothing matches." The lists keep up with changes meanwhile.
- Each word that's typed has to begin a word of the entry's family name, description, campground or spot, or be its code, in any order and whatever the case or accents. Addresses and other claimants' names aren't searched.
- A spot is searched as the entry shows it, so "site 14" finds one that was posted as "14". Little words such as "the" count like any others.
- Punctuation and symbols part words as a space does, and the s of a possessive is dropped. A search that isn't blank but has no letter or digit matches nothing.
- A code only matches once all six digits are typed, in any spacing, alone or among other words. If its start were enough, a ranger could work it out a digit at a time, against rule 14.
- A code that has ended finds nothing, and two finds with the same code are both listed.
- A search may have a code in it, so it's kept out of the page's address and isn't stored on the device.
