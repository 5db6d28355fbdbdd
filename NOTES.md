# Notes

These are the rules that must always hold, and then the others that neither SPEC.md nor README.md gives.

## Rules that must always hold
### Who may see and do what
- A visitor can join, sign in and reset a password, and sees nothing else.
- Someone with no household can start one, or join one that has invited their email address. They see no other household, but anyone who tries a name in a place learns whether it's taken.
- Everyone in a household has the same say. They see and change its freezer, make and answer its offers, and invite and remove its people. Nobody else can cancel its invitations.
- Someone who leaves a household, or is removed, needs a new invitation to come back.
- No change gives a household a name and place that another household with people in it already has, even if they're all disabled.
- Neighbors see a household's name, its spares and its shortages. They're never shown its counts, how much it eats, its harvest dates or how long its food lasts.
- Only the two households in an offer see it.
- Another household gets our contact details only through an accepted offer that was sent less than 30 days (720 hours) ago, and only while we're neighbors. Whenever all of that holds, the offer shows the current ones. A trade to hand over is no exception, and says why when it can't show them.
- Staff invite people and disable accounts, and admins also give roles. Neither sees more of a freezer or an offer than anyone else does.

### Food
- A package is spare only beyond what the household will eat before its next harvest. Part of a week counts as a whole week, and part of a package as a whole package.
- From its harvest date, a food is neither spare nor short until the household gives a new date, since the harvest may have failed.
- A count is dated the day that it's saved, and from then on waiting never makes more food spare.
- Nobody changes another household's freezer, except by accepting an offer that it made.
- No form saves a changed count, or adds a food, until the household has confirmed what's still to hand over of it.
- No form saves a new date or rate on a count above 0 that the household hasn't corrected or confirmed, even if the rate was 0 or never given.

### Trades
- Nothing moves until one household has proposed it and the other has accepted.
- Nobody gives away food that they can't spare when the offer is accepted, so no trade leaves anyone shorter than they were.
- Both freezers change together, by just what was offered, or neither does. No package is made or lost.
- An offer's terms never change, and it's answered only once, before it expires 14 days after it was sent.
- An offer is made and accepted only while the two households are neighbors.
- Only the household that made an offer can withdraw it, and only the other can accept or decline it.
- The Offers screen never accepts an offer that arrived while it was open, until we've said yes to its terms.

### Handing over
- An accepted swap or gift goes on both households' "To hand over" lists. Nothing is on a household's list but its own accepted trades.
- A trade leaves a household's list only when someone in that household says that it's handed over.
- Neither "Handed over" nor "Not handed over yet" changes a freezer, what was agreed, or anything that the other household sees. No mail is sent.

### Plans
- A plan's trades together give only what the household can spare, and get only what it's short of, beyond its counted offers. They keep within each neighbor's spares and shortages too.
- Sending a plan makes just the offers that were shown, all or none, and changes no freezer. Each is an ordinary offer.
- A plan reveals nothing about a neighbor beyond its spares, its shortages and its offers with us.

## Other rules that a user would notice
### Households
- A person belongs to one household at a time, and can start three in any 24 hours. A start that's refused doesn't count.
- A household can have ten invitations waiting. One isn't mailed, but shows when its guest signs in. It ends if whoever made it leaves, and doesn't work while they're disabled.
- When a household's last person leaves, its freezer and contact details are erased, its name is free, and it's no longer anyone's neighbor. They're warned first. If they become the last person, or stop being that, while the question is open, saying yes does nothing.

### Names and places
- Only the letters and digits matter in the name of a household, a town or a village, and not their case or accents. Those that have none, such as 🐟 and 🏠, count as one name, or one place.
- Starting, renaming or moving a household is refused if that would take a name that's in use there. Respelling the name or the place that it already has isn't taking one.
- A new name or town needs a letter or a digit, and an invisible filler such as U+3164 isn't a letter. One that's already saved can be kept, just as it's spelled.

### Counting food
- Foods come from a fixed list, which gives each a size of package. A household lists each food once.
- A household can enter up to 9,999 packages, eaten at 0 to 99 a week to two decimal places, with a harvest from tomorrow to two years off. A count that a trade has taken past 9,999 can be kept or lowered, but not raised.
- A day begins at midnight in Anchorage.
- A household can recount whenever it likes, and saving a food counts it afresh. To confirm a count for a new date or rate, it checks a box. At a rate of 0, the form says that nothing has been taken off.
- While a food is in trades on our "To hand over", its form gives the total to leave out, the total to include, or both, and we confirm them with "I've allowed for that". That box clears if a total changes. If the page hasn't heard of the change, the save is refused, unless none of that food is left to hand over.
- The Neighbors screen says what showing spares and shortages exactly can give away.

### Offers
- An offer is one food for another, or a gift of one food, which can be offered or asked for. The proposer may choose any amounts that are spare, whatever was suggested.
- A household may be given a food that it doesn't list, for which there's no preview. It's added to the freezer, and isn't spare until they fill in its harvest date.
- An open offer sets no food aside, so the same spares can be offered to several neighbors.
- Two households can have only one open offer for the same foods going the same ways. A household can make 20 offers in any 24 hours.
- Whoever proposes a swap is reminded that fish and game rules limit barter.
- Everyone in a household is emailed when it's made an offer, and when one of its own is accepted.
- A household's list of offers has all those of the last 14 days, and older ones until there are 50. Trades to hand over count toward the 50. Each offer shows the other household's current name.
- The question that "Accept" asks about a newly arrived offer names the neighbor, what we give and what we get. It's asked however much later, and again after a Cancel, and goes if the offer is withdrawn or answered. Any other offer takes one press, as does an offer's own page.

### Handing over
- "To hand over" is just below "Waiting for you", with the offer that was made first at the top. Its trades say "You give" and "You get", and those under "Traded" say "You gave" and "You got".
- "Handed over" moves a trade to "Traded", and "Not handed over yet" puts it back. Both work even after the other household has moved away or closed. Asking for what's already so does nothing, and marking an offer that isn't accepted is refused.

### Plans
- A plan starts from today's spares and shortages. What we'd give in our counted offers comes off the spares, and what we'd get comes off the shortages, never going below zero. An offer is counted if it's open and could go ahead right now, whoever made it.
- Nothing is planned with a neighbor while we have any open offer with them, counted or not. We can leave any other out, or put them back. One who declined an offer of ours, sent less than 14 days (336 hours) ago, starts left out.
- Those choices, and "Give away what's left", last while Matches is open, even after the plan is sent. They aren't saved, and nobody is told.
- A plan takes the largest trade that's left, one at a time: first even swaps, then gifts to ask for, and then, only with "Give away what's left", gifts to neighbors who are short. It stops at the number of offers that we may still make in the 24 hours, and says so if there was another trade to take.
- Between trades of one size, it prefers the neighbor with the most left to spare of the food that we get, or for a gift of ours, the largest shortage left. Then it goes by which household was started first, and then by the food that we get and the food that we give, in the food list's order.
- A plan shows all that the counted offers bring of a food that we're short of, even beyond the shortage. Spares that they'd bring aren't added to those that would be left.
- A plan with no trades can't be sent. Nor can one whose trades, or their order, are no longer what our choices give, and the screen then shows the new plan, and keeps the choices and the note. If the trades change by themselves on an open screen, the next press of Send is stopped once, since they may not have been read.
