# Reviews

## 2027-01-08, at c4696ba
One bug was found. The program wasn't changed.

### Bug: a recount before the handover makes promised food spare again
**Input.** Ann, Bo and Cy live in Bethel, and eat each food at 1 a week, with its harvest 140 days off. Ann has 50 salmon and 3 moose, Bo has 0 salmon and 32 moose, and Cy has 4 salmon.
1. Bo accepts Ann's offer of 12 salmon for 12 moose. It's under "To hand over", and no food has moved.
2. Ann opens "Update" on her salmon. "Packages you have" says 38, but she counts 50 in her freezer, so she saves 50.
3. On Matches she checks "Give away what's left" and sends the plan. Bo and Cy accept, and she marks all three trades as handed over.

**The right answer.** She can spare 18, since she'll eat 20 and owes Bo 12. SPEC.md promises "trades that leave neither short", and NOTES.md says both that a household "can recount whenever it likes" and that "nobody gives away food that they can't spare". At the least, she should be told that 12 of the packages that she's counting are Bo's.

**What it did.** Neither the form nor the Freezer screen mentioned the trade. Her salmon showed "30 spare", and the plan gave 16 to Cy and 8 more to Bo. Each card said "Enough until the harvest", and she ended with 26 packages and 6 spare. She really has 14, and is 6 short. This was seen in Chromium, on the built server.

It goes wrong for the receiver too. If Bo recounts the 0 salmon that he has while he waits, he still has 0 once both have marked the swap as handed over.

### For the owner to decide
Each of these was seen, and most are under Limits in README.md. The most harmful come first.
1. **Should a trade to hand over keep its contact details?** Thirty days after the swap was sent, Ann's is still listed but no longer has Bo's. The ticket says "however long that takes". This is the open question in NOTES.md.
2. **Should a trade that will never be handed over be undone?** Bo accepts the swap, and then closes his household. Ann's freezer still shows 15 moose where she has 3, and only a recount puts that right.
3. **Is it private enough if counts can be worked out?** Ann has 9 salmon and eats 3 a week. Week by week, Bo sees her short by 21, 21, 21, 21, 18 and 15, which gives him her rate, her count and her harvest week. A gift of 1 that then shows as 1 spare also says that its receiver had just enough.
4. **Should an offer end when its maker is removed?** Di offered Bo all 30 of Ann's spare salmon, was removed, joined Bo's household and accepted. Ann went from 50 to 20.
5. **Should a card link to its own page?** In the ticket's case 6, "Handed over" makes the trade vanish, and leaves no link or button for it on Offers. Undoing a slip of the thumb then takes the old mail or the browser's history.
6. **Should Matches suggest a gift to a neighbor who has more to swap?** Ann can spare 2 salmon and 2 cod, and is 20 blueberries short. Bo is short of just that fish, and can spare 20 blueberries. Matches suggests 2 salmon for 2 blueberries, and the cod as a gift, which leaves her 18 short. The plan above it swaps the cod too. It looks deliberate, but README.md said that "a food is a gift only if nothing is left to swap for it".
7. **Should strangers be held off more?** One new account sent Ann 60 offers and 60 mails within seconds. Beside a household called "bo", others could take "𝐛𝐨", "bo" followed by the invisible U+3164, and a name that's only a zero-width space.
8. **Should a count fall before a week has passed?** One package, eaten at 0.25 a week with the harvest 29 days off, is none left and 1 short on the next day.
9. **Should a count that's dated in the future be trusted?** One that was made while the server's clock was 14 days fast went from 6 spare to 10 in the two weeks after the clock was put right.

### What was tried, with nothing wrong
- **The built server.** A stranger and a visitor on each call about an offer, impossible amounts and dates, disabled and invited accounts, and a relay that refused or put off some mail across a restart.
- **A busy village.** 80 households with 27 foods each made 1,600 offers. Sixteen callers at once accepted each twice, and the server was killed partway. Every count added up, no giver was left short, and each trade was on both lists. Lists took a few milliseconds.
- **Chromium.** Double clicks on "Handed over", a plan of 20 trades, sorting, odd names and spellings of a town, and the longest names and notes at a phone's width.
- **Scenes.** Odd numbers in the forms, a food that a housemate adds first, a trade during an edit, a reload or a bad link while proposing, a restart while planning, and two requests for the same spares.

An address such as åsa@example.com can join by a direct call, and then can't be invited to a household. Chromium's form doesn't let it join, so that isn't counted as a bug.

### What's called proved
In a scratch copy, `stet prove` still passed with each of these slips, so those jobs are only tested:
- An offer is shown to its recipient with what they give and what they get the wrong way round.
- An offer shows the wrong one of "Handed over" and "Not handed over yet".
- A household's own figures are worked out for a day that's ten days off.
- A plan never hears of some neighbors.
- Every offer has the other household's contact details in place of its name.
