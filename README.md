# Enough Until Next Season

A freezer swap for Alaskan households. Each lists its packages, how many it eats a week and when it expects more. The app works out what's spare and what will run out, matches neighbors who can help each other, and changes both freezers when a swap or a gift is accepted. Several people can share a household. NOTES.md has the rules and the open questions.

    stet run --watch    # serves it at http://127.0.0.1:8081, and prints the mail that it would send
    stet test           # runs the tests, which need Node 22.15 or later, and Chromium
    stet prove          # proves the claims

To try a swap, join in two browsers, and give both households the same town. Anyone can join, with a code that's mailed to them. Staff can invite people and disable them. Admins also give roles, and can demote or disable each other.

## What's proved
For every change that the server makes:
- Accepting an offer takes only what each household can spare on that day, and changes both freezers by just what was offered.
- Nobody changes another household's freezer, except by accepting an offer that it made.
- An offer is made in its proposer's own name, and its terms never change. It's answered at most once. Only its proposer withdraws it, and only the other household accepts or declines it.
- Only a household's own people change its details, invite someone or remove someone. Nobody joins one that exists without an invitation.

For the arithmetic, given how many packages are on hand:
- Until the harvest date, a spare or a shortage is just the difference from what will be eaten by then, with part of a week or a package counted as whole. From that date, nothing is spare.
- A household that gives away all of its spares can still eat until its harvest. A trade makes no shortage worse, and neither makes nor loses a package.
- Waiting never makes more food spare.
- The weeks that a food lasts are the full weeks that it fills.
- Between two households' lists, no suggestion is more than the giver's spare or the receiver's shortage, and a swap is suggested whenever each can help the other. Finding the neighbors, and that their lists leave nothing out, is only tested.

The compiler also checks that only the four functions named in src/main.stet can look inside a saved freezer.

## What's only tested
- That an offer which ought to work does, and that each refusal says why.
- That no reply shows more of a freezer than its spares and shortages, and that only its two households see an offer.
- How much comes off a count each week, the date in Alaska, expiry, limits, disabled accounts and mail.
- Screens that are out of date, people who accept at the same time, lost replies, crashes and restarts.
- Everything that the page shows, including the preview of a trade.

## Reading the code
Start with share/stock.stet, which is the arithmetic, and then src/freezer.stet and src/matching.stet. src/state.stet is what's saved, src/rules.stet is how it may change, and src/access.stet is who may see it. Most of the other files in src/ export what the screens in site/src/ call.

The page uses Stet's look, data tables, dialogs, toasts, menus, combobox, avatars and icons. It leaves out three parts that might have fitted:
- Matches and offers are cards and not data tables, since each is a decision with two sides, and there are no columns to compare.
- They're grouped under headings and not tabs, so that nothing that's waiting is out of sight.
- A food is chosen from a plain select and not a combobox, since the list is short and grouped, and a phone has its own picker.

## Putting it online
Stet's pages are experimental, and `stet doc KNOWN.pages` lists their known bugs.

After changing a saved type, run `stet accept` and commit saved/. For a hosting service, run `stet release --verify --target x86_64-linux-gnu` and then `stet deploy docker`, which adds a Dockerfile and out/backup. Ship everything in out/, and give it these settings. `stet doc DEPLOY BACKUPS` has the rest.
- HOST=0.0.0.0 serves other machines, and PORT is 8080 by default. HOSTS lists the names that people call it by, separated by commas, such as notes.example.com or a router's nas.lan or nas.fritz.box. The server refuses any other, apart from an address or a local name such as localhost.
- STET_BEHIND_PROXY=https says that a proxy in front of it handles TLS. With no proxy, as on a local network, set it to `none`. Passwords and cookies then travel unencrypted.
- DATA is the folder that it saves in, which has to be on a disk that lasts. After the first start, set DATA_THERE=1, so that it won't start empty if that disk is missing. Back it up with `out/backup --from FOLDER --to NEW_FOLDER`, and never with cp.
- ADMIN_EMAIL and ADMIN_PASSWORD add an admin. Use an address that's yours, since its mail can reset the password. If no admin can sign in, a new address adds another.
- SMTP is the mail relay's HOST:PORT, and SMTP_LOGIN is user:password@HOST if it needs a login. MAIL_FROM is the sender's address, and SITE_URL is where a mail's links lead.
