# Enough Until Next Season

This web app helps Alaskan households trade frozen food, so that it lasts until their next harvest. A household lists how many packages it has of each food, how many it eats a week and when it expects more. The app works out what it can spare and what it will be short of. Its neighbors, who are the other households in the same town or village, see those spares and shortages but not its counts.

The app suggests swaps and gifts between neighbors, and can also make a plan, which is a few trades that fit together. One household makes an offer, and when the other accepts it, both freezers' counts change. The trade then stays on each household's "To hand over" list until they say that the food has changed hands.

Anyone can join, and several people can share a household. Staff can invite people and disable them. Admins also give roles, and can demote or disable each other. SPEC.md is the owner's brief, and NOTES.md has the rules.

## Try a swap
Start the server from this folder. It sends no mail when it's run this way, but prints each one in the terminal.

    stet run --watch

1. Open http://127.0.0.1:8081, and press "Create an account". Enter `ann@example.com`, the name `Ann` and the password `a-password`, and press "Join".
2. The terminal prints a mail like this one. Enter the code from its second line, which is different each time, and press "Join" again.

       mail: not sent, to "ann@example.com": "Your code to join"
       mail:   uea8-6ck2-vn3d

3. Name the household `Ann's house`, choose `Bethel` as its town, and press "Start our household".
4. In another browser or a private window, do the same for `bo@example.com`, `Bo` and `Bo's house`, also in Bethel.
5. In each window, use "Add food" to enter that household's two foods from the table. For every food, enter `1` under "Packages you eat each week", and a date 137 days from today under "When you expect more". That counts as 20 weeks, so a household needs 20 packages of each.

   | Household | Food | Packages you have | The freezer then shows |
   |-|-|-|-|
   | Ann's house | Salmon | 50 | 30 spare |
   | Ann's house | Moose | 3 | 17 short |
   | Bo's house | Salmon | 0 | 20 short |
   | Bo's house | Moose | 32 | 12 spare |

6. As Ann, open "Matches". It suggests 12 of her salmon for 12 of Bo's moose, which is all that he can spare. Press "Propose this swap", and then "Send the offer".
7. As Bo, open "Offers", and press "Accept".

The offer now shows each household how long its own food lasts. Ann's salmon lasts 38 weeks, and her moose lasts 15 where it lasted 3. Bo's moose lasts 20 weeks, and his salmon lasts 12 where he had none. Both still have enough of the food that they gave.

## Check it
    stet test     # runs the tests, which need Node 22.15 or later, and Chromium
    stet prove    # proves the claims

## Limits
- **Nobody's identity is checked,** and nor is where they live. A household can't take a neighbor's name, but look-alike names aren't caught, such as "B0's house" for "Bo's house". Anyone can take a name once it's free, and households that already shared one still do. Those that were saved in a town with no letter or digit are each other's neighbors until they move.
- **Anyone can join.** Each new account can send a neighbor a few dozen offers a day, each with an email, until staff disable it. share/joining.stet can make joining by invitation only.
- **Exact spares and shortages give counts away in time.** If a shortage stays at 9 and then falls by 3 each week, the household eats 3 a week and has run out, and its harvest date and earlier counts follow. A gift that then shows as spare tells its giver that the household had just enough.
- **A recount is trusted to allow for trades.** The form says what to leave out and what to include, and then saves the number as entered.
- **Food counts as ours, and as being eaten, from acceptance.** After a late handover, or one that falls through, the household has to recount.
- **A count can fall early,** since it falls by the week. One package, eaten at 0.25 a week with the harvest 29 days off, shows as none left on the next day.
- **The server's clock is trusted.** If it runs days fast and is then put right, a count made meanwhile stands still until its date, so what's eaten shows as spare until a recount. An offer made meanwhile stays open, and shows contact details, for that much longer.
- **An offer outlasts its maker,** who could offer all of a household's spares, be removed, join the other household and accept. Those who stay can see the offer and withdraw it first.
- **A plan holds nothing in place.** It can't see its neighbors' offers with anyone else, so two households' plans may count on the same spares, and the later acceptance is then refused. It takes the largest trade each time, which isn't always the way to cover the most.
- **A trade to hand over can outlast its contact details.** It stays listed until it's handed over, but shows how to reach them only between neighbors, and for 30 days from when it was sent.
- **An old trade leaves Offers once it's handed over,** if it's beyond the newest 50. It can be put back from its own page, which the mail about it links to.
- **Barter law is only a reminder.** It depends on how and where a food was taken, which the app can't know.

## What's proved
Stet's prover shows that each statement in this section holds for every input. The proofs are about the saved counts, and not the food that's really in a freezer, since accepting changes the counts before any food moves. They trust Stet's store, and say nothing of a call that panics. Below, "we" means any one household.

### Every change that the server makes
- Accepting an offer takes only what each household can spare on that day, and changes both freezers by just what was offered.
- Nobody changes another household's freezer, except by accepting an offer that it made.
- A count is dated the day that it's saved.
- Only a household's own people make an offer in its name, and the terms never change. It's answered at most once, and within 14 days of being made. Only that household withdraws it, and only the other accepts or declines it.
- An offer is made or accepted only while the other household is in the same place, and has someone in it who isn't disabled.
- Only a household's own people change its details, invite someone or remove someone. Nobody joins one that exists without an invitation. An invitation is removed only by its household, or by its guest's joining.
- When someone leaves a household or is removed, no invitation to it is left for them or from them.
- No household gets a name and place that another household with people in it has, even if they're all disabled. That covers starting, renaming, moving, and joining one that has closed.
- A household's name or place has a letter or a digit, unless it's the one that the household already had.
- An account starts a household at most three times in any 24 hours.
- Accepting puts a trade on both households' lists to hand over. Apart from that, only a household's own people change its list, and they can add only its own accepted trades.

These rules don't look at rows that an earlier release saved. They go by the server's clock, and a server that refused everything would keep them.

### The arithmetic
- Each time the harvest comes a week closer, a week's eating comes off a count, until none is left. Rounding never adds up to a whole package, and a trade doesn't change when or how much comes off.
- Until the harvest date, a spare or a shortage is just the difference from what will be eaten by then, with part of a week or a package counted as whole. From that date, nothing is spare.
- From the day of a count, waiting never makes more food spare. That leaves out a clock that's set back to before the count.
- A household that gives away all of its spares can still eat until its harvest. A trade makes no shortage worse, and neither makes nor loses a package.
- The weeks that a food lasts are the full weeks that it fills.
- The figures worked out for a preview are those that the trade would give, if it were accepted that day and the freezer hadn't changed.

All of that assumes that a household eats what it said it would.

### Neighbors and suggestions
- A household's neighbors are all the others in the same place that have someone who isn't disabled. Each one's list has all of its spares and shortages, exactly, once each and in a fixed order.
- If one household can spare a food that a neighbor is short of, that food is in exactly one of their suggestions. A swap is package for package, and each suggestion is as large as the spares and shortages allow.
- A gift is suggested only when every food that could come back is already in a swap, even if that swap uses only some of it.

### Plans
- A plan's trades together give only what we can spare and get only what we're short of, after allowing for our open offers that could go ahead. They keep within each neighbor's spares and shortages too. That holds for the freezers as they are when it's sent.
- A plan has no trade with a neighbor who is left out, and no more trades than we have offers left. Its swaps are package for package, and it has a gift of ours only if we chose that.
- Until we run out of offers, a plan goes on while any neighbor in it can spare something that we're still short of. With "Give away what's left", it also goes on while we can spare something that one of them is short of.
- Sending a plan adds one new offer for each trade that the page sent, with that neighbor, those terms and the note. It changes no other offer, and no freezer.

### Handing over
- What the server sends for "To hand over" has every trade on the household's list, however old, and no others.
- A household can mark any of its own accepted trades either way, even twice, and can mark nothing else. That takes the trade off its list or puts it back, and changes no freezer, no offer and no other list.
- The server adds a food, or changes its count by a form, only if it's sent the totals that the household still has to give and to get of it, or there are none.
- What a household has handed over makes no difference to the replies that others get, for the calls named under Private counts.

### Private counts
- A reply or a refusal reveals nothing of another household's freezer beyond its spares and shortages. That covers reading our freezer, neighbors, matches, offers, and trades to hand over with their totals, and proposing, accepting or marking a trade.
- The same goes for working out a plan, and checking that it hasn't changed. After that check, sending it is one proposal after another.

That's about one call at a time. It doesn't cover timing, mail, a new offer's id, or watching over weeks, by which a neighbor can work out the count of a food that's short (see Limits). For every other route, the compiler checks that only the four functions named in src/main.stet can look inside a saved freezer.

### Contact details
- An offer shows us how to reach a household only if it's between them and us, is accepted, and was sent less than 30 days (720 hours) ago. They also have to be our neighbors still.
- The details that it shows are their current ones.

That's proved of the part of an offer that holds those details, in every list and on its own page, even if an earlier release saved it.

## What's checked at each change
Only staff set someone else's name, or disable or enable someone. Those two rules aren't proved, but a change that breaks either isn't saved.

## What's only tested
Tests try chosen and generated cases, so they can miss a mistake that a proof would find. Nothing in this section is proved.

- **The page.** Everything that it shows is only tested, including the example above. So are the two questions that it asks, which the server doesn't check: whether to accept an offer that arrived while Offers was open, and whether a count is still right when its date or rate changes.
- **Accounts.** The tests cover signing in, disabling an account, and telling which email address is whose. They also check that a disabled person's invitations are refused.
- **Households.** The tests check which spellings are the same name or place, what counts as a letter or a digit, and that a free name can be taken. They also check what's erased when the last person leaves, and that they're warned first.
- **Counts.** The tests check that just what was entered is saved, and that a household is given today's figures for its own freezer, by the date in Alaska.
- **Suggestions.** The tests check which foods are paired, and that the suggestions are gathered into one list without those that are already on offer.
- **Offers.** The tests check that an offer which ought to work does, that each refusal says why, and that each household is shown the terms the right way round.
- **Plans.** The tests check what a plan starts from: that no neighbor is missed, which open offers could go ahead, who has an open offer or a recent decline, and how many offers are left. They also check the order and size of its trades and the figures under them, that a plan which has changed is refused, and that a refusal or a crash leaves none of its offers.
- **Handing over.** The tests check the list's order and which button each trade has, that marking a trade sends no mail, and that nothing else a household does takes one off its list. They also check that a food's form shows the totals still to hand over, and sends them only once its box is checked.
- **Privacy.** The tests check that only its two households see an offer, and that contact details show when they should and are sent nowhere else. To look for leaks, they run the server twice with one secret changed, and compare what outsiders get from each route. The secret is an offer, contact details, a freezer's counts or what's been handed over.
- **Mail and limits.** All mail is only tested, and so is every limit that "What's proved" doesn't name, such as the largest count.
- **Bad timing.** The tests try screens that are out of date, people who act at the same time, lost replies, crashes and restarts. A race is tried in only some of its orders.
- **Older data.** Households that already share a name, or have one with no letter or digit, carry on. A trade from before there was a "To hand over" starts under "Traded". Those tests build the rows in memory, and don't open an older release's files.

Two tests compare the program with plain models, which are written separately from the rules. One takes generated runs of gifts, plans, handovers, recounts, moves, renamings and waits. The other takes plans of several foods.

## Reading the code
The server is in src/, the page is in site/src/, and what both use is in share/.

Start with share/stock.stet, which is the arithmetic, and then src/freezer.stet and src/matching.stet. share/planning.stet chooses a plan's trades, on the page and again in src/plans.stet when it's sent. Its promises, its search and its figures each have a file in share/planning/. src/state.stet is what's saved, src/rules.stet is how it may change, and src/access.stet is who may see it. src/privacy.stet proves that counts stay private. Most of the other files in src/ export what the screens call.

A rule's tests are named for the file that has the rule. For example, src/answers.tests tests src/answers.stet by calling the server, and src/screens/answers.tests tests it through the page.
- Every test that opens the page is in src/screens/. The page's two questions have their own files there, accept_question.tests and count_checks.tests, and so does the example above.
- A helper that several files use is in src/helpers/, by subject, or in share/helpers.tests if it only makes a plain value. The exception is `play`, in src/main.tests, which starts the server for a test.
- The plain models are in src/village_model.tests and share/planning.tests.

The page uses Stet's look, data tables, dialogs, toasts, menus, combobox, avatars and icons. It leaves out these parts, which might have fitted:
- Matches and offers are cards and not data tables, since each is a decision with two sides, and there are no columns to compare.
- They're grouped under headings and not tabs, so that nothing that's waiting is out of sight.
- A plan's trades are a list and not a data table, since their order is fixed, and a table's cards would make each several lines long on a phone.
- A neighbor is left out with a combobox and not a MultiSelect, since each needs a reason and perhaps links, which don't fit in a chip.
- A food is chosen from a plain select and not a combobox, since the list is short and grouped, and a phone has its own picker.

## Putting it online
Stet's pages are experimental, and `stet doc KNOWN.pages` lists their known bugs.

After changing a saved type, run `stet accept` and commit saved/. For a hosting service, run `stet release --verify --target x86_64-linux-gnu` and then `stet deploy docker`, which adds a Dockerfile and out/backup. Ship everything in out/, and give it these settings. `stet doc DEPLOY BACKUPS` has the rest.
- HOST=0.0.0.0 serves other machines, and PORT is 8080 by default. HOSTS lists the names that people call it by, separated by commas, such as notes.example.com or a router's nas.lan or nas.fritz.box. The server refuses any other, apart from an address or a local name such as localhost.
- STET_BEHIND_PROXY=https says that a proxy in front of it handles TLS. With no proxy, as on a local network, set it to `none`. Passwords and cookies then travel unencrypted.
- DATA is the folder that it saves in, which has to be on a disk that lasts. After the first start, set DATA_THERE=1, so that it won't start empty if that disk is missing. Back it up with `out/backup --from FOLDER --to NEW_FOLDER`, and never with cp.
- ADMIN_EMAIL and ADMIN_PASSWORD add an admin. Use an address that's yours, since its mail can reset the password. If no admin can sign in, a new address adds another.
- SMTP is the mail relay's HOST:PORT, and SMTP_LOGIN is user:password@HOST if it needs a login. MAIL_FROM is the sender's address, and SITE_URL is where a mail's links lead.
