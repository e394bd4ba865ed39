# Campground Lost and Found

This web app gets things that were left at a campground back to the families who lost them.

A family says what it lost, when it last had it and where it stayed. Rangers post what they find, and withhold a few details, such as a color or a name on the tag. The family gets a short list of finds that its trip could have left, and claims one by answering questions. A ranger sees how well the answers agree, and decides. An approved family gets a pickup code and two weeks to collect, or has the find shipped if its campground does that. Families hear the news by email.

## Try it
You need Stet, and Node 22.15 or later. Run this in the project's folder:

    ADMIN_EMAIL=you@example.com ADMIN_PASSWORD=a-password stet run --watch

Wait until it prints `Open http://127.0.0.1:8081`. Keep the terminal in view, since mail is printed there and isn't sent. You'll play a head ranger and a family, so open that address in an ordinary window for the ranger, and in a private window for the family.

1. **The ranger adds a campground.** Sign in as `you@example.com` with `a-password`, and you'll see an empty "Ranger desk". Choose "Campgrounds", and then "Add a campground". Type `Pine Flat` as its name and `Entrance kiosk` as where to collect, and choose "Save".
2. **The family joins.** Choose "Create an account", type `ann@example.com`, `Ann` and `a-password`, and choose "Join". The joining code appears in the terminal, as below, though yours will differ. Type it under "Code", and choose "Join" again.

       mail: not sent, to "ann@example.com": "Your code to join"
       mail:   feqs-wgsy-qxx7

3. **The family reports a loss.** Choose "Report a lost item" and "Toy or game", and say that it's a `Toy rabbit`. Pick Pine Flat, type `14` as the site, give today for all three dates, and choose "Look for it". The screen says "Nothing new fits your trip yet."
4. **The ranger posts a find.** Choose "Desk", "Post a find" and "Toy or game". Describe it as `Stuffed rabbit`, pick Pine Flat, and type `Site 14` as the spot. Under "Withheld details", give `Lavender` as the color and `Jellycat` as the brand, and choose "Post this find". The rabbit appears on the family's screen, marked "Same site", without its color or brand.
5. **The family claims it.** Choose "Claim", and answer `Purple` and `Jellycat`. Choose "Send our claim", and then "Yes, send it". The family sees "Awaiting a ranger". The ranger sees Ann's claim at 75%, with "Close" for the color and "Agrees" for the brand.
6. **The ranger approves.** Choose "Approve". The family sees "Ready to collect", a six-digit pickup code and the day to collect by. The code is also in the letter that the terminal prints, but on none of the ranger's screens.
7. **The ranger hands it over.** Choose "Hand it over", type the pickup code, and choose "Yes, they have it". The ranger sees "Returned", and the family sees "Back home".

Ctrl-C stops the server. Everything is saved in the folder data/, so delete that to start empty again.

Anyone who joins is a family. Under "People", a head ranger invites rangers and changes roles. Head rangers can also demote or disable each other.

## Reading the code
SPEC.md is the owner's brief, and NOTES.md has the rules. The server is in src/, and the page is in site/src/. These files are the places to start.

| File in src/ | What it decides |
|-|-|
| state.stet, rules.stet | What's saved, and how it may change |
| access.stet | Who sees what |
| matching.stet, sites.stet | What's on a short list, and what counts as the same site |
| agreement.stet | How well a claim's answers agree |
| giveaway.stet | Whether public text spells out a withheld detail |
| decisions.stet, departures.stet | What rangers decide, and the ways that a find leaves |
| park.tests | The helpers that the tests' scenes share |

The lists of finds and missing items are Stet's data_table. A claim's five answers, the campgrounds and the people are short, so they're plain lists. The desk's search is a plain field, since a combobox or a table's own search only knows what the page has, and that can't include codes. There are no toasts or tabs, as each save shows on a screen with its own address. There are no uploads, because a photo would give the withheld details away.

## What's proved
`stet prove` shows these for every input.

- **Nothing too early is suggested.** No short list, claim form or letter suggests an item that was found before the family last had theirs, and no new claim can be for one.
- **A family's own item isn't ruled out.** An item of the right kind fits a report if it was dropped during a listed stay, no earlier than they last had it, and found at that campground. While they're looking, a find on the shelf that fits is on their short list, unless they've claimed it or set it aside, could have seen it as a ranger, or five others are at least as likely. Working out the clues that rank them is only tested.
- **Withheld details make no difference to a family.** Whatever they are, a family gets the same replies from each of the 20 calls that it can make, and the same letters are written for it. Joining, signing in and out, passwords and the signal that refreshes a screen aren't covered.
- **Each find goes to at most one claimant.** It's only promised for an open claim that isn't paused or the ranger's own. It only leaves for that family, and that's final.
- **A handover and shipping are checked.** If an approval has a code, a handover needs that code or a head ranger's recorded word. Shipping needs the request that the ranger's screen showed. Comparing what's typed with the code is only tested, and no proof shows that these are the only ways.
- **No family is rushed.** A claim only becomes "Not collected" once its last day has ended, which is more than 14 whole days after the approval.
- **People only change what's theirs.** Only rangers change finds. A report or a shipping address is only given or changed by its own family, and nobody changes a claim's answers. A ranger can't report a loss or give answers.
- **Private things are only read for the right people.** Withheld details are read for rangers, answers and addresses for their family or a ranger, and a pickup code is only shown to its family.
- **A code finds its entry on the desk.** Searching for the code that a family is shown always lists its find. After any search, the entries that are left keep their order, and the three counts stay the same.
- **A missing word doesn't agree.** An answer only gets "Agrees" if it has each word of the detail that counts, in some spacing, or a plural or a slip of it. The very same answer always agrees, and a blank one never does. Which words count, which may have a slip, and whether one slip stands for two words are only tested.
- **No screen sends a family's answers without asking first.** This is the only proof about the page, and it relies on Stet's experimental model of one.

The proofs take Stet's store and sign-in on trust, and say nothing of how long a reply takes. Those about saved data cover each change, and not rows that an earlier release saved.

## What's only tested
`stet test --scripts` covers the rest, and needs Python 3 and Chromium for its two scripts.

- It tests the rules about text: reading a site, marking an answer down for a guess or a denial, the percentage, searching by words, and refusing public text that spells out a detail.
- It tests what each screen shows, who may call what, and that each letter is queued and sent to the right family.
- It tests that a change of role is recorded, which is what keeps a former ranger from the finds that they could have seen.
- It tests calls that race, stale screens, lost replies and crashes, and compares drawn sequences of rulings, shipping and passing time with plain models.
- It opens data that an earlier release saved, and checks that the largest reports and thousands of claims don't slow the built server out of proportion.

## Known limits

### Reading a site
- It misses the site in "Behind 14", "No 14", "Site number 14", "Sites 14 and 15", "Site fourteen" and "Site, 14". A family at "3" is never at "Cabin 3".
- It sees a site in "14 m from dock", "2nd shower" and "Locker #14". It reads only one, so "2-14" is site 2, and "Between site 14 and site 15" is site 14.
- It misses the loop in "Site 14 in loop B" and "Oak loop, site 14", so each is the same as site 14 in any loop. It sees a loop A in "Site 14 a few steps from the tap", unless a comma comes before the "a".
- A loop of two letters isn't read, so "RV 14" isn't the same site as "RV-14".

### Agreement
Agreement only compares words, so a ranger should read both texts before deciding.
- It doesn't know meanings. "Medium" differs from "M", and "Extra large" agrees with "Large".
- Guesses without an "or" may agree, as "Nike/Adidas" does with "Nike".
- It ignores the order of words and how often they come, so "White with red stripes" agrees with "Red with white stripes", "K.J." with "J.K.", and "0123-555" with "555-0123".
- It ignores punctuation, so "-2.50" agrees with "+2.50", and "@ on the lid" with "# on the lid".
- It takes a final s for a plural, and knows no other. "Luca" agrees with "Lucas", but "Foxes" differs from "Fox".
- It misses a name that's also a little word, so "Leo on the tag" agrees with "An on the tag".
- Words can match by chance. "Rob in" agrees with "Robin", and "Daniel Markus Marcos" with "Daniela Daniele Marcus".
- A true answer in fewer words is only close. One that adds words to a lone symbol or little word differs, as "♥ on the lid" does from "♥".

### Keeping details withheld
- Nothing stops a ranger from hinting at a detail in the description, the spot or a tracking number.
- The check on that text misses a detail inside a longer word ("iPhone" in "iPhone13"), in another plural ("Butterfly" in "butterflies"), made of punctuation ("#"), or spelled by a little word ("A.T." in "at"). A spot such as "Key #4417" is read as site 4417, so it may show a withheld "4417".
- A former ranger can claim a find that they saw, if it's retired and posted again after they stopped.
- Anyone who stopped being a ranger before changes of role were recorded can claim any find. To close the finds so far to them, make them a ranger and then a family again.

### Deciding and handing over
- Wrong pickup codes aren't limited or recorded, at a handover or in the desk's search. A ranger with a script could find one, and the history would show an ordinary handover.
- A claimant who is made a ranger can edit that find's withheld details and decline the other claims. The history names them, but doesn't say what was edited.
- Rangers aren't told if a family corrects its report so that a claimed find no longer fits, and can still approve the claim. If the family withdraws it, "Send again" is offered and then refused.
- The warnings that a family has claimed or been given another find only cover one report, so a second report of the same item hides them.
- Two buttons act at one click. "Undo approval" erases a request for shipping, and no letter says so. "Make a ranger" closes every find so far to that family for good, even if it's made a family again.
- The desk's search needs a name's punctuation, so "obrien" doesn't find O'Brien.

### What a family isn't told
- It isn't mailed when a find moves up into its short list because others have left, or when a retired find that it had claimed is put back.
- A letter is dropped if the mail relay is down for over three days, and the deadline runs on.
- Its screen doesn't say that a find is overdue, and still says "Ready to collect".
- A family that's made a ranger is still mailed suggestions that it can't claim, and can only reach its reports by a letter's link.
- On a phone, a long web address in a campground's pickup text runs off the screen.

### Running it
- Two campgrounds can look the same, as "Pine Flat" does with one space or two. A family that picks one is never offered the other's finds.
- Posting a find holds up every other change while it works out whom to mail. That takes 1 to 3 seconds for each million pairs of an open report that it fits and a shelved find of its kind, as with 200 reports and 5,000 finds. From about three million pairs it can pass the limit of ten seconds, and fail. Correcting a find takes twice as long, and putting one back on the shelf takes as long. Reports don't expire, and a disabled family's still cost time, so retire old finds to keep it quick.

## Putting it online
Stet's pages are experimental. For a hosting service, run these two commands:

    stet release --verify --target x86_64-linux-gnu
    stet deploy docker

Both need Stet, and Node 22.15 or later to build the page. `--verify` needs Stet's extra tools, which are a separate download whose name ends in `-extra-tools.tar.xz`. Without them, the release is built but says that it's not verified. `stet deploy docker` needs Stet's helper `stet-service-files` beside `stet`, and stops if your copy lacks it. It adds a Dockerfile and out/backup, and whoever builds the image needs Docker.

Ship everything in out/, and give it these settings.
- HOST=0.0.0.0 serves other machines, and PORT is 8080 by default. HOSTS lists the names that people call it by, separated by commas, such as notes.example.com or a router's nas.lan or nas.fritz.box. The server refuses any other, apart from an address or a local name such as localhost.
- STET_BEHIND_PROXY=https says that a proxy in front of it handles TLS. With no proxy, as on a local network, set it to `none`. Passwords and cookies then travel unencrypted.
- DATA is the folder that it saves in, which has to be on a disk that lasts. After the first start, set DATA_THERE=1, so that it won't start empty if that disk is missing. Back it up with `out/backup --from FOLDER --to NEW_FOLDER`, and never with cp.
- ADMIN_EMAIL and ADMIN_PASSWORD add a head ranger. Use an address that's yours, since its mail can reset the password. If no head ranger can sign in, a new address adds another.
- SMTP is the mail relay's HOST:PORT, and SMTP_LOGIN is user:password@HOST if it needs a login. MAIL_FROM is the sender's address, and SITE_URL is where a mail's links lead.
