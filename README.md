# Three Shops, One Prototype

This is a quote board for heat sink prototypes, which often need one shop to cut them, another to join them and a third to plate them. A designer posts a part as a list of steps with a deadline, and shops quote for single steps without seeing one another's prices. The app links the offers whose dates connect after shipping into *routes*, and shows the cheapest route for each finishing date. The designer awards one, and each shop then sees who it gets the part from and who it sends it to.

If a shop is late or drops out, the designer *reopens* the part from that step, and awards a new route for the rest. The shops of that step and all later ones are *released*, and the earlier steps are *kept*.

## Try it
You need Stet, and Node 22.15 or later. It needs no settings or data. Run this in the project's folder, and open http://127.0.0.1:8081.

    stet run --watch

The example has three people, who can share one browser by pressing "Sign out" in between. Each presses "Create an account", enters an email address such as ann@example.com, a name and a password, and presses "Join". No mail is sent, so copy the code that the terminal prints, and press "Join" again. **Every date below is in next month,** so the example works on any day.

1. Join as Ann, choose "I design parts", enter the company "Ann Labs" and any address, and continue.
2. Press "Post a part". Name it "Cold plate", make the material "Copper" and the deadline the 20th, and press "Post to the board". The form already has the three steps, and two shipping days.
3. Join as Bo, choose "I run a shop", and enter the company "Bo Metals" and any address. Open Cold plate on the board, and make Bo's three offers below. For each, press "Quote for this step" or "Add another option" under its step, and then "Send offer". Then do the same as Cy, of "Cy Brazing".

   | Shop | Step | Price in dollars | You need it on | You send it on |
   |-|-|-|-|-|
   | Bo Metals | Cutting | 300 | the 2nd | the 4th |
   | Bo Metals | Plating | 80 | the 10th | the 12th |
   | Bo Metals | Plating | 60 | the 15th | the 18th |
   | Cy Brazing | Joining | 500 | the 6th | the 8th |
   | Cy Brazing | Joining | 400 | the 10th | the 13th |

4. Sign in as Ann, and open Cold plate. It has two routes. One finishes on the 18th for **$760**, and is marked "Cheapest". The other finishes on the 12th for **$880**, and is marked "6 days sooner, +$120". It needs the $500 joining, since the $400 one ends too late for the $80 plating.
5. With the $760 route chosen, press "Award this route", and then "Award for $760". The part is now "Awarded", and a line near the top says that it's at Bo Metals for step 1, due out on the 4th.
6. Sign in as Bo, and open "Cutting for Cold plate". He's told to send it to Cy Brazing, and has that shop's address and a "Mark as sent" button.

## What's proved
`stet prove` proves these of the server, for every input.

Routes and awards:
- The designer is shown the cheapest route for each day on which any could finish. Each one could be awarded, and has the right prices, dates and total.
- Every good award goes through, and no call can save a bad one. A good one has an unchanged offer for each step that isn't kept, leaves time for shipping, and lies between today and the deadline. Neither its shops nor its designer are disabled, and it changes nothing else about the part.
- Once the work or its drawings change, the shipping time is cut or the part is reopened, the part has a new *revision*, and no earlier offer can win until its shop confirms it. An offer is saved only for the current revision, and only if the shop's page sent that one.
- No offer is made or changed for a disabled designer's part.

After an award:
- A step keeps its winner, price and dates until it's released, and a sent step is never released. A canceled part never changes, nor does an awarded one until it's reopened, and then its work and its shipping time stay fixed.
- Only a step's winner sends it or gives it up, and neither can be undone. Steps are sent in order, and not while they're given up or held. A step is saved as sent only if the sender's page named the shop that has the next step, and no other.
- A part is reopened only from its first step in trouble, and each shop that this releases has a notice saved for it.
- Everyone who is told where the part is gets the same step, state and date. Once the part is due to have arrived, those agree with that step's card.

Who sees and changes what:
- What a shop is told by the twelve queries and seven changes in src/privacy.stet doesn't depend on another shop's price, note or reason for giving up. Other shops' dates aren't secret, and nor is whether one has won or given up.
- Just five functions can open a price, a reason or an address. They give a price only to its shop and the part's designer, and a reason only to its shop and a designer. They give someone else's address only after an award: a shop's to the designer and its neighbors, and the designer's to the shops that are on the route or were released from it.
- Each step that a shop is shown is one that it won, with the awarded price and dates, and the right neighbors and addresses.
- Only the designer and the shops that have a step are told where the part is, and the shop that has it is named only to itself, its neighbors and the designer.
- The functions in src/access.stet that fetch a part, the board and a designer's list give a part only to its designer, a shop that has an offer for it or was released from it, or any shop while it's on the board.
- People change only their own profile, parts and offers, and nobody changes sides. No shop takes another's name. No designer posts or reopens beyond 200 open parts, or posts more than 5,000.

The proofs take Stet's store and sign-in on trust, and that no id is given out twice. They say nothing about a call that panics, how long a reply takes, or rows that another release saved.

## What's only tested
`stet test` runs the tests, some of which need Chromium. Nothing below is proved.
- All of the page is only tested, including the example above. So is its half of the warnings that the work or the next shop has changed, which is to send what its screen had shown.
- Several proofs rest on facts that are only tested. They are whether a step is due, late or held, what's saved about where a re-routed part is, who is disabled, which names count as the same, when the day ends, and that no step is listed twice.
- It's only tested that every call keeps to those rules on who gets a part, that a reason reaches no other designer, and that no other call or download gives a price away, as by comparing it with a guess.
- A plain model in src/model.tests checks that fair requests are accepted and don't panic. It also checks the lists, a changed offer's terms, ties between routes, why there's no route, the date hints and earliest starts, that none of a shop's steps is left out, the kinds of trouble, and what notices say.
- The other rules in NOTES.md are only tested, as are accounts, uploads, races, lost replies, restarts, disk failures, and opening a store from an earlier release.

Two rules are checked on every change as the server runs: only staff set someone else's name, and only staff disable or enable someone.

## Limits
Sizes:
- A part has 1 to 8 steps, up to 6 drawings of 10 MB each, and a deadline between today and two years away. A reason for giving up has up to 300 characters.
- A designer can have 200 parts open, counting those that are reopened or overdue, and can't post or reopen another beyond that. In all, they can post 5,000 parts and keep 2 GB of drawings in 5,000 files, and closed parts count for good.
- A shop can have 3 offers for a step and 48 for a part, counting those for removed steps. One that already has more keeps them, and can't add any.

In two places, NOTES.md promises more than the program does:
- Hindi or Thai names that differ only by a vowel sign, such as कमल and कोमल, count as the same shop's name.
- The timeline's dates never show a year.

Anyone can join, and more than once, unless share/joining.stet is set to let people in by invitation:
- A shop can pass for another with a name that only looks the same, by using a Cyrillic о or reversing the text's direction. It can also join as a designer under another's name, copy her part, and read its rivals' quotes for the copy.
- Some 60 accounts that are full of the largest parts can stop the board from opening until staff disable them.

The app knows only when a step was marked as sent, and tracks no arrivals, returns or labels:
- One press of Enter marks a step as sent for good, even before the part has arrived.
- The line goes by the day that the part is due at a shop. It can put the part at a released shop that never had it, or say that it's on its way while the step's card says that it's late.
- A new route counts from the last kept step's date even if an earlier shop is late, so the part may miss it. A date hint can come from an offer that's on no route.

Re-routing has some gaps:
- A late shop can't be released once the next step is given up. One late parcel can also force the designer to release the blameless shop that received it, before she can replace a later one.
- Canceling doesn't tell the first shop what to do with a part that it hasn't sent, and an out-of-date screen's Cancel can release kept steps that its dialog didn't mention.
- The designer loses the address of a released shop that has her part. Her reminder to send a returned part on goes while its new shop is told to hold it.
- Winning shops aren't told if the designer is disabled, and nobody can reopen her part meanwhile.

## Working on it
SPEC.md is the brief, NOTES.md has the rules, and AGENTS.md says how to add to the code and its tests. In src/, start with chain.stet (what a route is), search.stet (finding the cheapest), progress.stet (how each step stands), rules.stet (what every change has to obey) and access.stet (who sees what). The page starts in site/src/app.stet.

Of Stet's page parts, it uses the starter's look, data_table, sortable, uploads, combobox, dialog, toasts, tooltips and icons. It leaves tabs, since routes and offers are best read together, and menus and shortcuts, since no screen has more than a few commands. It leaves zoomable too, since the timeline fits its width and zooming would hide the shops' names.

## Putting it online
Stet's pages are still experimental. For a hosting service, run `stet release --verify --target x86_64-linux-gnu` and then `stet deploy docker`, which adds a Dockerfile and out/backup, and says what to do with them. Ship everything in out/, and give it these settings.
- HOST=0.0.0.0 serves other machines, and PORT is 8080 by default. HOSTS lists the names that people call it by, separated by commas, such as notes.example.com or a router's nas.lan or nas.fritz.box. The server refuses any other, apart from an address or a local name such as localhost.
- STET_BEHIND_PROXY=https says that a proxy in front of it handles TLS. With no proxy, as on a local network, set it to `none`. Passwords and cookies then travel unencrypted.
- DATA is the folder that it saves in, which has to be on a disk that lasts. After the first start, set DATA_THERE=1, so that it won't start empty if that disk is missing. Back it up with `out/backup --from FOLDER --to NEW_FOLDER`, and never with cp.
- Once a step has been given up or a part reopened, a release from before re-routing won't start on that folder. Take a backup before you upgrade from one.
- ADMIN_EMAIL and ADMIN_PASSWORD add an admin. Use an address that's yours, since its mail can reset the password. If no admin can sign in, a new address adds another. Staff can invite and disable members, and admins give roles and can demote or disable each other.
- SMTP is the mail relay's HOST:PORT, and SMTP_LOGIN is user:password@HOST if it needs a login. MAIL_FROM is the sender's address, and SITE_URL is where a mail's links lead.
