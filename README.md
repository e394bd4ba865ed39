# Campground Lost and Found

A family says what it lost, when it last had it and where it stayed. It gets a short list of finds that its trip could have left, and claims one by answering questions. Rangers post finds with a few details withheld, see how well each claim agrees, and decide. Families hear the news by email.

    ADMIN_EMAIL=you@example.com ADMIN_PASSWORD=a-password stet run --watch

Open http://127.0.0.1:8081 and sign in as that head ranger, to add campgrounds and invite rangers. Anyone who joins is a family. Head rangers can demote or disable each other. `stet run` prints the mail that it would send, and needs Node 22.15 or later.

NOTES.md has the rules. Start reading at src/state.stet (what's saved), src/access.stet (who sees what) and src/matching.stet (the short list). The page is in site/src/.

## What agreement can't tell
Agreement only compares words, so a ranger should read both texts before deciding. It doesn't know meanings: "medium" doesn't match "M", a true answer in fewer words is only Close, and guesses listed without "or" may still agree. Neighboring words can also spell another by chance, as "Rob in" does "Robin".

## What's proved
`stet prove` shows these for every input.
- No short list has an item that was found before the day on which that report says the family last had theirs.
- The matching rule never rules out an item of the right kind that was dropped during a listed stay, no earlier than they say they last had it, and then found at that campground, and it fills the list up to five. Fetching the finds to match, and their order, are only tested.
- Changing a find's withheld details changes nothing in a family's list of reports, short lists, claims or claim form. Saved details can only be read for a ranger. Replies to a family's other calls are only tested.
- A find that's promised to one family can't be promised or handed to another until the approval is undone, and a handover is final. It's only promised for an open claim, and never by the claimant.
- Only rangers change finds, only a family changes its reports, and nobody changes a claim's answers.
- An answer that's the very same as the noted detail agrees, and a blank one is never "Agrees" or "Close".
- Comparing the words that count only gives "Agrees" if the answer has every one of the noted detail's, give or take a slip. Picking out those words, matching them across spacing, and judging what's a slip are only tested. So is the shortcut for an answer that's the whole detail in another case or spacing.

The proofs take Stet's store and sign-in on trust. Nothing can stop a ranger from hinting at a detail in the public description, though one that spells out a whole detail, spaced the same way, is refused.

## What's only tested
`stet test --scripts` covers the rest: lists of guesses and the rest of the agreement score, the emails, what the screens show, keeping one family's data from another, two rangers deciding at once, stale screens, lost replies and crashes.

## Stet's parts
The finds and the missing items are in extra/data_table, and the page uses the dialog, menus, relative_time, avatar and icons. A claim's answers are a plain list, since there are at most five in a fixed order, and so are the campgrounds and the starter's people. There are no toasts or tabs, as each save shows on a screen with its own address. There are no uploads, because a photo would give the withheld details away.

## Putting it online
Stet's pages are experimental, and `stet doc KNOWN.pages` lists their known bugs.

For a hosting service, run `stet release --verify --target x86_64-linux-gnu` and then `stet deploy docker`, which adds a Dockerfile and out/backup. Ship everything in out/, and give it these settings. `stet doc DEPLOY BACKUPS` has the rest.
- HOST=0.0.0.0 serves other machines, and PORT is 8080 by default. HOSTS lists the names that people call it by, separated by commas, such as notes.example.com or a router's nas.lan or nas.fritz.box. The server refuses any other, apart from an address or a local name such as localhost.
- STET_BEHIND_PROXY=https says that a proxy in front of it handles TLS. With no proxy, as on a local network, set it to `none`. Passwords and cookies then travel unencrypted.
- DATA is the folder that it saves in, which has to be on a disk that lasts. After the first start, set DATA_THERE=1, so that it won't start empty if that disk is missing. Back it up with `out/backup --from FOLDER --to NEW_FOLDER`, and never with cp.
- ADMIN_EMAIL and ADMIN_PASSWORD add a head ranger. Use an address that's yours, since its mail can reset the password. If no head ranger can sign in, a new address adds another.
- SMTP is the mail relay's HOST:PORT, and SMTP_LOGIN is user:password@HOST if it needs a login. MAIL_FROM is the sender's address, and SITE_URL is where a mail's links lead.
