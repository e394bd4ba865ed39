# Campground Lost and Found

A family says what it lost, when it last had it and where it stayed. It gets a short list of finds that its trip could have left, and claims one by answering questions. Rangers post finds with a few details withheld, see how well each claim agrees, and decide. An approved family gets a pickup code and two weeks to collect, or has the find shipped if its campground does that. Families hear the news by email. At the kiosk, a ranger looks someone up on the desk by name, find, place or code.

    ADMIN_EMAIL=you@example.com ADMIN_PASSWORD=a-password stet run --watch

Open http://127.0.0.1:8081 and sign in as that head ranger, to add campgrounds, say which of them ship, and invite rangers. Anyone who joins is a family. Head rangers can demote or disable each other. `stet run` prints the mail that it would send, and needs Node 22.15 or later.

NOTES.md has the rules. Start reading at src/state.stet (what's saved), src/access.stet (who sees what) and src/matching.stet (the short list). The page is in site/src/.

## Former rangers
A ranger who is made a family can't claim the finds that were posted until then. **That can't cover anyone who stopped being a ranger before the release that added this,** since changes of role weren't recorded. To cover them, make them a ranger and then a family again, which closes every find so far to them.

## What a pickup code doesn't stop
**Wrong codes at a handover aren't limited or recorded,** since a ranger already has the find in hand. So a code checks the person who comes to collect, but a ranger with a script could try them all. The same goes for the desk's search, which tries a code against every entry at once. It only matches a whole code, so that one can't be worked out a digit at a time.

## When posting gets slow
Posting a find holds up every other change while it works out whom to mail. That takes 1 to 3 seconds for each million pairs of an open report that it fits and a shelved find of its kind, as with 200 reports and 5,000 finds. So it's noticeable from about half a million pairs, and from about three million it can pass a request's limit of ten seconds, and fail. Correcting a find does that work twice, and putting one back on the shelf, as by an undo or a release, does it once. Reports don't expire, and a disabled family's still cost time here, so retire old finds to keep it quick.

## How a site is read
A text's site is the number after "site", "campsite", "space", "no." or "#", or else the number that the text begins with. If there are several, the first after one of the three words wins, and then the first after a sign. A loop may come just before or after: a single letter, or "loop" and its letter or number. Case, spacing, hyphens and leading zeros don't matter. Two sites are the same if their numbers match, and their loops too where both give one. If the family's text has no such number, as with "Cedar cabin", the spot has to have each of its words.

No rule can read every spot:
- **It misses** the site in "Behind 14", "No 14", "Site number 14", "Sites 14 and 15" and "Site fourteen", and after a comma or a full stop, as in "Site, 14". A family at "3" is never at "Cabin 3".
- **It sees a site** in "14 m from dock", "2nd shower" and "Locker #14". It reads only one, so "2-14" is site 2, and "Between site 14 and site 15" is site 14.
- **It misses the loop** in "Site 14 in loop B" and "Oak loop, site 14". Each is then the same as site 14 in any loop.
- **It sees a loop** in "Site 14 a few steps from the tap". A comma before "a" or "I" prevents that.

## What agreement can't tell
Agreement only compares words, so a ranger should read both texts before deciding. It doesn't know meanings: "medium" doesn't match "M", a true answer in fewer words is only Close, and guesses listed without "or" may still agree. Neighboring words can also spell another by chance, as "Rob in" does "Robin". Outside a number, it ignores the order of words and how often they come, so "K.J." agrees with "J.K.", and "Name, no sticker" with "No name, sticker".

## What's proved
`stet prove` shows these for every input. All but one are about the server, and what the page draws is only tested.

**Suggestions**
- No short list, claim form or letter suggests an item that was found before the report's "last had" day, and no new claim can be for one. A letter goes by the dates as they are when it's written. If a date is corrected after a family has claimed, a letter may still give news of that claim.
- A letter about a claim links to the report that has it.
- The matching rule never rules out an item of the right kind that was dropped during a listed stay, no earlier than they say they last had it, and then found at that campground.
- While a family is looking, every find on the shelf that matches is on its short list, unless the family has claimed it or set it aside, it was posted before they last stopped being a ranger, or five others are at least as likely. The likeliest come first. Working out the clues that they're ranked by (shared words, the same site and the days since leaving) is only tested.
- A family's first screen has all of its reports, and nobody else's. Its first claim to a suggested find is accepted, if it answers a question.
- A former ranger is never suggested a find that was posted before they last stopped being one. Recording when they stopped, and comparing a find with that, are only tested.
- A family is offered a move of its claim to another of its reports just when the claim is withdrawn, the find is on the shelf and matches that report, and that report is still looking. The move is accepted just when it's offered, and leaves the claim open there. That it brings the new trip along is only tested.

**The claim form** (site/src/app.stet)
- No screen sends a family's answers unless it has first asked and been told yes. Sending a withdrawn claim again, or moving it, takes no new answers and doesn't ask. What the question says, and that going back keeps the answers, are only tested. This proof relies on Stet's experimental model of a page.

**Withheld details** (src/secrecy.stet)
- Whatever the details are, a family gets the same reply or refusal from each of its 20 calls about reports, finds, claims, shipping, campgrounds and its own name, and the same things are saved. Joining, signing in and out, passwords and the signal that refreshes a screen aren't covered. A test checks that a family has no other calls.
- Posting, correcting, retiring, deciding, handing over and shipping carry no detail into any other table.
- The details make no difference to which families a find is news for, or to what a letter says, and the mail adds only a link to that. Queuing and addressing the letters is only tested.
- Saved details can only be read for a ranger, and a claim's answers only for a ranger or the family that gave them.

**Saved data** (`State.rules`, which is also checked on every change)
- A find that's promised to one family can't be promised or handed to another until the approval is undone or the find is released. It's only handed over once it's promised, and that's final.
- It's only promised for an open claim whose report isn't closed and whose account isn't disabled, and never by the claimant. An approved claim can't be withdrawn or declined.
- Only rangers change finds and their details, a report is only changed by its own family, and a ranger can't add a report or a claim. No claim is removed, and nobody changes its answers.
- A claim only moves if it's withdrawn and the find is on the shelf. Its trip only changes at a move, and only to that of the new report.
- A ranger can't give answers, and nor can a former ranger for a find that was posted before they stopped.

**Getting it home**
- A find only leaves for the family that it's promised to. Each of these three ways has its own proof, but none shows that they're the only ways.
  - A handover on a code needs the code of the find's latest approval, if it has one. Comparing what's typed with the code is only tested.
  - A handover without that code needs a head ranger, and the history says so.
  - Shipping needs the family's request to be the one that the ranger's screen showed, and leaves its address as it was. That every change of address counts as a different request is only tested.
- Each approval has a code for its family, and a deadline of the 14th day after, in UTC. Only a new approval changes either, and a new code differs from the find's last one. That codes are random is only tested.
- Only the approved family gives, changes or cancels an address, and only until the find leaves. An undo or a release removes the request. A request is accepted just when the claim is approved, the campground ships and there's none already, and it saves the address that was given. That a later change or cancellation takes effect is only tested.
- A claim only becomes "Not collected" if the find was promised to it, no shipping was requested, and its last day has ended everywhere. That's always more than 14 whole days after the approval. The hour at which a day has ended everywhere is only tested.
- A saved code is only shown on its own family's screens and in its letters, and only while the find is promised to that family. A ranger can still guess it, as "What a pickup code doesn't stop" says. A saved address is only shown to that family or a ranger. That a letter is addressed to the family that it was written for is only tested.

**Searching the desk**
- Searching for the code that a family is shown, in any spacing, always lists its find under "Awaiting pickup" or "To ship". Dropping the spaces is only tested.
- The entries that a search leaves are unchanged and in the same order, and the three counts are the same. A blank search leaves everything.
- A code that has ended never counts as a find's code. The rest of matching is only tested: that part of a code matches nothing, that words match by their starts, that a code works among other words, and that the other entries are left out.

**Agreement**
- Each noted detail is compared with the answer to its own question. Fetching the right claim and find for that is only tested.
- An answer that's the very same as the noted detail agrees, and a blank one is never "Agrees" or "Close".
- An answer only gets "Agrees" if it has each word of the noted detail, other than little words and those that the public description spells, or if it's the whole detail letter for letter in another case or spacing. A word may be spaced another way, or differ by a plural or a slip of one letter.
- Splitting the typed text loses no word. What counts as a letter, a possessive, a little word or a word that's long enough for a slip is only tested, and so is dropping case and accents.
- That one word of an answer doesn't stand for two of the detail's is only tested.
- Having every word doesn't make an answer right. Marking it down for what it adds, such as a guess, a denial or another number or symbol, is only tested, and so is the percentage.

The proofs take Stet's store and sign-in on trust, and say nothing of how long a reply takes. The rules about saved data cover each change, and not rows that an earlier release saved. Nothing can stop a ranger from hinting at a detail in the public description, the spot or a tracking number.

## What's only checked as it runs
Only a ranger can set someone else's name. A find is refused if its description or spot spells out a whole detail, in any spacing, even one that's only a number, a symbol or a little word. So is a tracking number that does. These are tested too. The check on a find misses a detail inside a longer word, as "iPhone" is in "iPhone13", one that's only punctuation, such as "#" or "&", and one that little words spell by chance, as "at" does "A.T.". It lets the spot have a detail that's nothing but its site's number, so "4417" gets through in "Key #4417" or "4417 on a note", which are read as site 4417.

## What's only tested
`stet test --scripts` covers the rest: reading a site and its loop, that each slip of one letter is forgiven, lists of guesses, denials, whole numbers, added numbers, apostrophes, initials, symbols and the rest of the agreement score, that a proper ruling goes through, that the desk and the lists leave out paused claims and disabled families, that each letter and reminder is queued and sent, the order of the desk's lists and which finds it marks overdue, the form of a tracking number, that a handover in person ends a request, what the screens show, the rest of keeping one family's data from another, who may call what, calls that race, stale screens, lost replies and crashes. A plain model checks drawn sequences of approvals, handovers, shipping, releases and passing time, and what a search by code finds after each. Another checks searches of several words. Approvals from before there were codes are tested on data that the earlier release saved, in src/before_codes/. One scene goes from a posting to a handover in two worlds that differ only in the withheld details, and expects the same replies and mail in both. test/load.py, which needs Python 3, checks that the largest reports, the longest search and thousands of claims and approvals don't slow the built server out of proportion.

## Stet's parts
The finds and the missing items are in extra/data_table, and the page uses the dialog, menus, relative_time, avatar and icons. A claim's answers are a plain list, since there are at most five in a fixed order, and so are the campgrounds and the starter's people. The desk's search is a plain field: a combobox picks one option from a list of its own, and data_table's box searches rows that the page has, which can't include codes. There are no toasts or tabs, as each save shows on a screen with its own address. There are no uploads, because a photo would give the withheld details away.

## Putting it online
Stet's pages are experimental, and `stet doc KNOWN.pages` lists their known bugs.

For a hosting service, run `stet release --verify --target x86_64-linux-gnu` and then `stet deploy docker`, which adds a Dockerfile and out/backup. Ship everything in out/, and give it these settings. `stet doc DEPLOY BACKUPS` has the rest.
- HOST=0.0.0.0 serves other machines, and PORT is 8080 by default. HOSTS lists the names that people call it by, separated by commas, such as notes.example.com or a router's nas.lan or nas.fritz.box. The server refuses any other, apart from an address or a local name such as localhost.
- STET_BEHIND_PROXY=https says that a proxy in front of it handles TLS. With no proxy, as on a local network, set it to `none`. Passwords and cookies then travel unencrypted.
- DATA is the folder that it saves in, which has to be on a disk that lasts. After the first start, set DATA_THERE=1, so that it won't start empty if that disk is missing. Back it up with `out/backup --from FOLDER --to NEW_FOLDER`, and never with cp.
- ADMIN_EMAIL and ADMIN_PASSWORD add a head ranger. Use an address that's yours, since its mail can reset the password. If no head ranger can sign in, a new address adds another.
- SMTP is the mail relay's HOST:PORT, and SMTP_LOGIN is user:password@HOST if it needs a login. MAIL_FROM is the sender's address, and SITE_URL is where a mail's links lead.
