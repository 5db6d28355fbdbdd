# Reviews

## 2027-01-08, at c4696ba
One bug was found. The program wasn't changed.

### Bug: a recount before the handover makes promised food spare again
**Input.** Ann, Bo and Cy live in Bethel, and eat each food at 1 a week, with its harvest 140 days off. Ann has 50 salmon and 3 moose, Bo has 0 salmon and 32 moose, and Cy has 4 salmon.
1. Bo accepts Ann's offer of 12 salmon for 12 moose. It's under "To hand over", and no food has moved.
2. Ann opens "Update" on her salmon. "Packages you have" says 38, but she counts 50 in her freezer, so she saves 50.
3. On Matches she checks "Give away what's left" and sends the plan. Bo and Cy accept, and she marks all three trades as handed over.

**The right answer.** She can spare 18, since she'll eat 20 and owes Bo 12. SPEC.md promises "trades that leave neither short", and NOTES.md says both that a household "can recount whenever it likes" and that "nobody gives away food that they can't spare". At the least, she should be told that 12 of the packages that she's counting are Bo's.

**What it did.** Neither the form nor the Freezer screen mentioned the trade. Her salmon showed "30 spare", and the plan gave 16 to Cy and 8 more to Bo. Each card said "Enough until the harvest", and she ended with 26 packages and 6 spare. She really has 14, and is 6 short. This was seen in Chromium, on the built server.

It goes wrong for the receiver too. If Bo recounts the 0 salmon that he has while he waits, he still has 0 once both have marked the swap as handed over.

### For the owner to decide
Each of these was seen, and most are under Limits in README.md. The most harmful come first.
1. **Should a trade to hand over keep its contact details?** Thirty days after the swap was sent, Ann's is still listed but no longer has Bo's. The ticket says "however long that takes". This is the open question in NOTES.md.
2. **Should a trade that will never be handed over be undone?** Bo accepts the swap, and then closes his household. Ann's freezer still shows 15 moose where she has 3, and only a recount puts that right.
3. **Is it private enough if counts can be worked out?** Ann has 9 salmon and eats 3 a week. Week by week, Bo sees her short by 21, 21, 21, 21, 18 and 15, which gives him her rate, her count and her harvest week. A gift of 1 that then shows as 1 spare also says that its receiver had just enough.
4. **Should an offer end when its maker is removed?** Di offered Bo all 30 of Ann's spare salmon, was removed, joined Bo's household and accepted. Ann went from 50 to 20.
5. **Should a card link to its own page?** In the ticket's case 6, "Handed over" makes the trade vanish, and leaves no link or button for it on Offers. Undoing a slip of the thumb then takes the old mail or the browser's history.
6. **Should Matches suggest a gift to a neighbor who has more to swap?** Ann can spare 2 salmon and 2 cod, and is 20 blueberries short. Bo is short of just that fish, and can spare 20 blueberries. Matches suggests 2 salmon for 2 blueberries, and the cod as a gift, which leaves her 18 short. The plan above it swaps the cod too. It looks deliberate, but README.md said that "a food is a gift only if nothing is left to swap for it".
7. **Should strangers be held off more?** One new account sent Ann 60 offers and 60 mails within seconds. Beside a household called "bo", others could take "𝐛𝐨", "bo" followed by the invisible U+3164, and a name that's only a zero-width space.
8. **Should a count fall before a week has passed?** One package, eaten at 0.25 a week with the harvest 29 days off, is none left and 1 short on the next day.
9. **Should a count that's dated in the future be trusted?** One that was made while the server's clock was 14 days fast went from 6 spare to 10 in the two weeks after the clock was put right.

### What was tried, with nothing wrong
- **The built server.** A stranger and a visitor on each call about an offer, impossible amounts and dates, disabled and invited accounts, and a relay that refused or put off some mail across a restart.
- **A busy village.** 80 households with 27 foods each made 1,600 offers. Sixteen callers at once accepted each twice, and the server was killed partway. Every count added up, no giver was left short, and each trade was on both lists. Lists took a few milliseconds.
- **Chromium.** Double clicks on "Handed over", a plan of 20 trades, sorting, odd names and spellings of a town, and the longest names and notes at a phone's width.
- **Scenes.** Odd numbers in the forms, a food that a housemate adds first, a trade during an edit, a reload or a bad link while proposing, a restart while planning, and two requests for the same spares.

An address such as åsa@example.com can join by a direct call, and then can't be invited to a household. Chromium's form doesn't let it join, so that isn't counted as a bug.

### What's called proved
In a scratch copy, `stet prove` still passed with each of these slips, so those jobs are only tested:
- An offer is shown to its recipient with what they give and what they get the wrong way round.
- An offer shows the wrong one of "Handed over" and "Not handed over yet".
- A household's own figures are worked out for a day that's ten days off.
- A plan never hears of some neighbors.
- Every offer has the other household's contact details in place of its name.

## 2027-01-08, again, at a71a61b
This looked where the review above didn't, and found two more bugs. The program wasn't changed, so that review's bug and questions are still open.

### Bug 1: filling in a food that came by a trade makes spares of what's been eaten
**Input.** Bo has 32 moose and Di has 0, each eaten at 1 a week with the harvest 140 days off. Cy doesn't list moose. All live in Bethel.
1. On March 1, Cy accepts Bo's gift of 12 moose. He eats 1 a week, so on March 29 he has 8.
2. That day his Freezer screen says "Update your moose". He opens "Update", enters 1 a week and a harvest on May 24, which is 8 weeks off, and presses Save. He leaves "Packages you have" as it was.
3. Matches suggests giving Di 4 moose. He offers that, and she accepts.

**The right answer.** Save should be stopped until he has corrected the count or confirmed it. NOTES.md says that "a household that changes its date or rate has to correct the count, or check a box to say that it's right", and he changed both. He has 8 and needs 8, so nothing is spare.

**What it did.** The form began with 12, and said "Last counted or traded on Mar 1, 2027. Each week's eating since then has been taken off", though none had been. It showed no box, and saved 12 as that day's count, with 4 spare. The gift said "Enough until the harvest", and left him with a count of 8. He really has 4, and is 4 short.

A food that was entered at 0 a week, and is given a rate later, is saved with no box too. The whole case was seen in a scene, and the missing box also in Chromium, on the built server.

### Bug 2: Accept can take an offer that replaced the one which was read
**Input.** Ann has 50 salmon and 3 moose, and Bo has 0 salmon and 32 moose, at the same rate and harvest as above.
1. Bo offers her 12 moose for 12 salmon. She reads that on Offers, with her pointer on "Accept".
2. Bo withdraws it, and at once offers 1 moose for 30 salmon.
3. She clicks a tenth of a second after the new card appears.

**The right answer.** Nothing should move until she has had a chance to read the new terms, since an acceptance can't be undone. The page already stops such a press when another neighbor's offer pushes the card down, and stops Send when a plan has changed.

**What it did.** The new card had the same headline and its button in the same place. The click accepted it with no question, and left her 20 salmon and 4 moose. That happened in Chromium, on the built server, in all six tries with a mouse, from 0.1 to 1 second after the change. With a tap it was stopped at 0.1 and 0.3 seconds, and went through at 0.5.

It takes a neighbor who means to cheat. Bo made his two calls by a script, and would have to know or guess when she'll press.

### For the owner to decide
1. **Should food be counted as eaten before it has arrived?** Bo has 0 salmon, and accepts the ticket's swap for 12. It's handed over 12 weeks later, and nobody recounts. His count is then 0, and he's 8 short, though he has just been handed 12 and can spare 4. The ticket says that neither button changes a freezer, but nothing asks him to recount either.
2. **Should an invitation from the first version still let someone back in?** With the server built at 5986f6e, Ann invited Di again after she had joined, and then removed her. Today's server opened that data, and Di rejoined by the leftover invitation and read the freezer. README.md says that the rules don't look at older rows. It matters only if a version from before af2c239 was ever used.

### What was tried, with nothing wrong
- **An upgrade.** Data from the server at 5986f6e opened in today's, with its sessions, counts, an open offer, an old trade under "Traded", two households of one name, and a town spelled three ways.
- **A city.** With 2,000 households in Anchorage, the neighbors, the matches and what a plan starts from each took about 50 ms, and were about 1 MB before compression. With Chromium slowed four times, opening those screens and sending a plan of 20 trades each took under 2 seconds. Staff saw every account.
- **Accounts.** Staff inviting again, deleting or disabling those they may not, joining while invited, an existing address as ADMIN_EMAIL, and inviting addresses with capitals, a plus or an apostrophe. In Chromium, a forgotten password, an offer's link while signed out, Back after signing out, and a session that ends during an edit, with the same person or another signing in.
- **Forms.** Going back from one match and opening another with the same neighbor, leaving a household with details half typed, and a food that's removed while it's being edited. A trade that overtakes a Save, a Remove or the box about the count. Rates such as "1/2" and "0,5", and harvest dates in other time zones.
- **Presses.** Double clicks on "Accept" and "Decline", and a click just after another neighbor's offer has moved under the pointer.
