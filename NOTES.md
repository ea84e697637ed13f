# Notes

## Open questions
There are none.

## Rules that always hold
Who may see what:
- A visitor sees nothing but the sign-in screen.
- A designer sees their own parts and every offer for them, and nobody else's parts.
- A shop sees the parts that are on the board, those that it has an offer for, and those that it has been released from. A link to any other shows nothing. A part is on the board until it's awarded or canceled, or its deadline has passed, and goes back on it when it's reopened.
- Shops never see one another's prices, notes or reasons for giving up, or a route's total, even after an award.
- After an award, each shop on the route sees its neighbors, who are the shops that it gets the part from and sends it to, and no other shop. A released step has no neighbors, and where the part goes back through the designer, the shops on either side see only her.
- Only its neighbors and the designer see a shop's address, and only the shops on the route, or released from it, see the designer's.
- Only the designer, and the shops that have an awarded or kept step, sent or not, are told where the part is. The line names that step's shop only to the designer, the shop itself and its neighbors, and reads "another shop" to the rest.
- Staff and admins manage accounts. That shows them no parts and no prices.

Who may do what:
- People change only their own profile, and a designer never becomes a shop, or a shop a designer.
- No change gives a shop a company name that another shop has, even a disabled one.
- Only a designer posts a part, and only that designer changes, cancels, awards or reopens it.
- Only a shop makes an offer, and only that shop changes or withdraws it.
- Only the shop that won a step gives it up, and only before it has sent it. That can't be taken back.
- Only the shop that won a step marks it as sent, only after the step before, and not once it has given it up. It can then correct its tracking number, but can't take back that it has sent the part, or change the date.

Revisions:
- No shop is held to a price for work that has changed since it made or last confirmed its offer, or for less shipping time than the part had then. Changing the work or the drawings makes a new revision, and so does reopening the part, or saving a shorter shipping time than it has now. Each offer is then off the routes until its shop confirms it. A new deadline or a longer shipping time makes none.
- An offer is for the revision that its shop saw, which was the part's current one. So if a part gets a new revision while a shop has it on the screen, the next offer that the shop makes, changes or confirms there is stopped once, and it's told why. That's so however long it takes, and whatever the shop does meanwhile. One warning covers all the revisions before it.

Routes and awards:
- A route has exactly one offer for each step that isn't kept, in order. Its total includes the kept steps.
- Between different shops, a route leaves the full shipping time. A shop that keeps the part needs none, but doesn't start a step before it has finished the last.
- A route doesn't start in the past or before the part can reach it, or finish after the deadline.
- For each day on which some route finishes, the designer is shown one that could be awarded, and none that finishes that day is cheaper.
- An award accepts all of a route's offers together. If any has changed or gone since the designer saw it, none is accepted.
- An award changes nothing else about its part, and never accepts an offer from a disabled shop.
- A canceled part and its offers never change. Nor do an awarded one and its offers, until it's reopened.

After an award:
- A step keeps its one winner, price and dates until it's released, and a sent step is never released. No offer for a kept step is made, changed or withdrawn.
- A step is released only by reopening the part from its first step in trouble, which releases that step and all later ones, or by canceling a reopened part, which releases every unsent step.
- A released step is awarded only to an offer that was made or confirmed since the last reopening.
- Once a part has been reopened, only its deadline can be edited.
- An unsent step's shop holds the part from when the next step is given up or released until there's a new award. Meanwhile it can't mark the step as sent, and isn't late. It's then due on its own date or the award's day, whichever is later.
- A step is never recorded as sent to a shop other than the one that the sender's screen named. If the screen has had any other next shop since it opened or last warned of that step, "Mark as sent" or "Mark as done" is stopped once, with a warning and the new address. That includes a screen that was opened during the hold, and a step that its shop lost and won back meanwhile. So if the next step goes to another shop and back, the sender is stopped once if its screen showed the shop in between, and otherwise not. A next shop that wins its step straight back, or only changes its name or address, is the same shop.
- Everyone who is told where the part is gets the same step, state and date, and those agree with the step's own card.

Days:
- Every screen and every rule agrees on what day it is.

## Other rules
README.md has the limits, and the two places where the program falls short of these rules.

Dates, names and accounts:
- "Today" is the date in Pacific Standard Time (UTC−8) all year, wherever the server or the reader is. A date is shown with its year unless it's in this year.
- Shops' names are compared by their letters and digits alone, in any script, ignoring case. An accented letter differs from a plain one, and all names with no letter or digit count as one. Designers' names aren't counted or restricted.
- Shops that already share a name keep it, and can change their other details. Neither can respell it while the other has it.
- While an account is disabled, its offers are off the routes, and its parts are off the board and on hold: a shop can withdraw an offer for one, but not make or change one. Awards that were already made stand, unless the designer reopens the part.

Parts:
- The designer sets one shipping time for a part, in calendar days, and it applies between any two different shops.
- The deadline is the day by which the last shop sends the part on. The page also shows when it should arrive.
- A part that's being written or edited is kept on the device for that account, even after signing out, until it's saved or its form is canceled.
- An upload, failed or running, is listed only on its own part's screen, and is still there when the designer comes back without reloading. If it fails while she's on another screen, a notice there names the file and its part. While it's running, that tab can't award a route for its part.
- A list's search finds a row by any process that the row shows. On the board, that leaves out a reopened part's kept steps.

Offers and routes:
- Prices are in US dollars, for the whole batch, and include sending it on.
- A shop may have several offers for a step, such as a rush job and a cheaper, slower one. Each offer stands alone, so there are no bundles.
- A shop sees the dates of the offers for the steps before and after each step, with no names.
- An offer for a removed step stays until its shop withdraws it, which it can do on the part's screen while the part is open. The board's count of a shop's offers leaves it out.
- An offer lapses once the day on which it needs the part has passed. Once a part's deadline has passed, its offers can be withdrawn, but not changed or confirmed.
- If a step has no offer that stands, the designer is told that it's waiting for shops to confirm when any of its offers needs confirming, and otherwise that it needs an offer.
- If two routes finish on the same day for the same price, the one whose last offer was made first is shown.

Trouble and reopening:
- A step that's unsent is in trouble if it's given up, its shop is disabled, it's late once its turn has come, or the step before was sent too late to arrive by the day it's needed.
- A shop whose next shop is disabled is warned to ask the designer before sending, but isn't stopped.
- A reason for giving up may be blank. Its shop and the designer can still read it after the step is released.
- A reopening is refused unless it would release just the offers that the designer was shown.
- A released shop's notice stays on its board until it dismisses it or wins any step of that part. The part's screen goes on naming the steps that it hasn't won back.

When a new route can start:
- If the last kept step is unsent, its shop can start a new route on that step's date or today, whichever is later, and any other shop the shipping time after that. That's so even if the part will reach the kept step too late for its date.
- If the last kept step has been sent, the shop last awarded the next one counts as having the part, from its arrival or today, whichever is later. It can start from that day, and any other shop twice the shipping time later, through the designer. If that shop is replaced in turn, the part counts as reaching it on the earliest day that it could have started.
- The released shop that has the part is told to keep it, and then to return it when another shop is awarded its step, or the part is canceled. That goes on its board even if it dismissed the earlier notice or won another step, and stops showing once the step has been sent on.
- A shop that's quoting for the first released step is shown its earliest start. An offer that starts sooner is saved, and its shop is told that it's on no route.
- While a kept step is given up, the part has no routes, and no earliest start. A kept step whose shop is late or disabled doesn't stop an award. The designer is shown that trouble, and chooses whether to award or to reopen further back.

Where the part is:
- A line near the top of a part's screen says where it is, going by the first unsent step. There's none before the first award, for a reopened part with no kept step, or for a canceled part. Once every step has been sent, it says that the part is finished, and when it was sent to the designer.
- If the step before has been sent, the line says that the part is on its way until the day that it's due to arrive, and whether that's through the designer. It says so even if the step's card already says that it's late, held or given up.
- Otherwise the part is at that step's shop, and is due out, late, held or given up, as on the card. If the step is released, its shop is the one that counts as having the part, where it's held for a new award.
