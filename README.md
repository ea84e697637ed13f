# Three Shops, One Prototype

A quote board for heat sink prototypes. A designer posts a part as a list of steps with a deadline, and shops quote for single steps. The app links the offers whose dates connect after shipping, and shows the cheapest route for each finishing date on a timeline. The designer awards one, and each shop then sees who it gets the part from and who it sends it to. A line on the part's screen tells them all where it is now. If a shop is late or drops out, the designer reopens the part from that step, and awards a new route for the rest.

Returns aren't tracked. When a released shop is told to return the part, nothing records that it did, or that the designer sent it on. The new route just allows twice the shipping time for both trips. Arrivals aren't tracked either, so the line puts the part at a shop from the day that it's due there.

    stet run --watch    # serves it at http://127.0.0.1:8081, and needs Node 22.15 or later
    stet test           # runs the tests, some of which need Chromium
    stet prove          # proves the claims

It needs no settings or data. Create an account, with the code that `stet run` prints in place of a mail, and choose to be a designer or a shop. Use another browser profile for the other side. Staff can invite and disable members, and admins give roles and can demote or disable each other.

NOTES.md has the rules and the open questions. In src/, start with chain.stet (what a route is), search.stet (finding the cheapest), progress.stet (how each step stands, and what's in trouble), whereabouts.stet (where the part is now), rules.stet (what every change has to obey), access.stet (who sees what) and privacy.stet (that prices stay secret). The page starts in site/src/app.stet.

## What's proved
The proofs are about the server, and end at its replies. What the page shows and sends is only tested, and REVIEWS.md lists where that's known to go wrong.

A part gets a new *revision* when its work changes, and an offer when its terms do. Reopening a part *releases* the shops of the step in trouble and all later ones, and the earlier steps are *kept*. A shop *holds* the part while it has nobody to send it to.

Routes and awards:
- **A designer is shown the cheapest route for each date.** Of all the routes that could be awarded, none finishes on a day that isn't shown, or costs less than the one that's shown for its day. Each route that's shown could be awarded, and has its offers' prices and dates, and the right total, which includes any kept steps. Which of two tied routes is shown, the reason that's given when there's none, and the total in the designer's list of parts are only tested.
- **Every good award goes through, and no call can save a bad one.** A good one has one offer for each step that isn't kept, leaves the full shipping time between different shops, and lies between today and the deadline. Its offers are for the part's current revision, and none has changed from the one that the designer chose. Neither its shops nor its designer are disabled, and it changes nothing else about the part. That no step is listed twice is only tested.
- **Once the work changes or the shipping time is cut, no earlier offer can win until its shop confirms it.** The work includes the drawings. An offer is saved only for the revision that the shop's page sent, and only if that's the current one. That the page goes on sending an old revision until the shop has been warned is only tested. A new offer has just the price, dates and note that were sent, but for a changed one that's only tested. The deadline can still move under an offer, and the shipping time can grow.
- **While a designer is disabled, no offer for their parts is made or changed.** A shop is only asked to confirm an offer while its part takes offers.

After an award:
- **A step keeps its winner, price and dates until it's released, and a sent step is never released.** A canceled part and its offers never change, and nor do an awarded one and its offers until it's reopened. The offers for kept steps are frozen, and so are a reopened part's work, drawings and shipping time. Canceling releases just the unsent steps.
- **Only a step's winner sends it or gives it up, and neither can be undone.** Steps are sent in order. A sent step can't be given up, and one that's given up or held can't be sent.
- **A step is saved as sent only if its sender's page named the shop that has the next step, and no other.** The page names a shop by the id that it was given with that shop's address. That it sends every next shop that it has had since its last warning, and that the right shop is accepted, are only tested. Nothing can check the label on the parcel.
- **A part is reopened only from its first step in trouble.** Its designer can always do that, if she has room for another open part and it would release just the offers that she named. Each released shop has a notice saved for it. Which kind of trouble is named, what a notice says, and the notices for canceling and for holding or returning the part are only tested.
- **A released step goes only to an offer that was made or confirmed since the last reopening, and that leaves time to ship the part there.** If the last kept step is unsent, that time counts from its due date or today, even when an earlier shop is running late. So the part may still miss its new route. The earliest start that a shop is shown is only tested.
- **Everyone who is told where the part is gets the same step, state and date.** The line follows the step after the last one that was sent, and says that the part is on its way until the day that it's due to arrive. From then on it agrees with that step's card. Until then, the card may already say that the step is late, held or given up.

Who sees what:
- **What a shop is told doesn't depend on another shop's price, note or reason for giving up.** That covers the replies and refusals of the twelve queries and seven changes that src/privacy.stet lists. It doesn't cover a drawing's download, any other call, a price that a designer's call might copy somewhere else, or how long a reply takes. Other shops' dates aren't secret, and nor is whether a shop won or gave up.
- **A price can be read only by its shop and the part's designer, who can't be a shop.** A reason for giving up can be read only by its shop and a designer. That it's just the designer of that part is only tested.
- **An address is private until an award.** Then a winning shop's can be read only by the part's designer and that shop's neighbors, and the designer's only by the shops that are on the route or were released from it. For this rule and the last, just five functions can open a price, a reason or an address. Other code could still compare one with a guess, which only the tests or the rule about what a shop is told would catch.
- **A shop is shown the right neighbors, each with its own address.** They're the shops that won the steps on either side, or the designer where the part goes back through her. A shop gets this for only the steps that it won, each with the awarded price and dates. That none of its steps is left out, and the neighbors' dates and tracking numbers, are only tested.
- **Just the designer, and the shops that have an awarded or kept step, are told where the part is.** The shop that has it is named only to itself, its neighbors and the designer.
- **A part opens only for its designer, a shop that has an offer for it or was released from it, or any shop while it's on the board.** That's proved of the functions in src/access.stet that fetch a part, the board and a designer's list. That every call gets its parts from those is only tested.

Accounts:
- **People change only what's theirs:** their profile, a designer's parts, and a shop's offers. A designer never becomes a shop, or a shop a designer.
- **No change gives a shop another shop's name,** even a disabled one's. That names are compared by just their letters and digits, ignoring case, and that a free name is accepted, are only tested. A name that merely looks like another isn't caught, even if it looks just the same, as with a Cyrillic о for an o. Shops that already share a name keep it.
- **No designer can post or reopen beyond 200 open parts, or post more than 5,000.** That they can post that many, and that the board then opens, are only tested.

Several of these rules rest on two things that are only tested:
- Working out whether a step is due, late or held. The line and the cards share that code, so they'd agree even if it were wrong.
- Saving the right facts when a part is re-routed: which shop was left with it, whether it goes back through the designer and when it then arrives, and when a hold ended. What's in trouble, how soon a new route can start, who is a neighbor and where the part is all go by those.

The compiler also checks that only share/calendar.stet calls `time.date`, and that the page never calls `locale.local_date`. That the board's day ends at midnight Pacific Standard Time, and that an open screen follows it, are only tested.

The proofs take Stet's store and sign-in on trust, and that no id is given out twice. They say nothing of a call that panics. The rules in `State.rules` are about changes, so they don't vouch for rows that another release saved.

## What's checked as it runs
Two rules are checked on every change, and not proved: only staff set someone else's name, and only staff disable or enable someone. The limits on a single value, such as a price, are checked as it comes in.

## What's only tested
- That no route at all, including one that's added later, tells another shop, another designer, an admin or a visitor what a shop has quoted. Scenes are played twice with different prices, and the replies are compared. The price is guessed, revised, withdrawn, confirmed, awarded or beaten, and the part is sent all the way. Another scene does the same for a reason and a price while the part is re-routed.
- That a fair request is accepted and doesn't panic, and that the lists, standings, date hints and the line that says where the part is are right. src/model.tests compares them with a plain model, over random histories of one part, which is re-routed again and again.
- That a store from the release before re-routing opens, and that its award can be re-routed. src/previous_release/ has one.
- The other limits in NOTES.md, and accounts. That includes the server's list of who is disabled, on which the proofs rely.
- That a shop is stopped once if the work, or its next shop, changes under its screen. src/changed_work.tests and src/next_shop.tests draw what goes on meanwhile, such as a lost connection, a hidden tab, a withdrawal or an ended session.
- That an upload stays with its own part, and that a search finds each process that a row shows.
- Other stale screens, races, lost replies, restarts and disk failures.
- All of the page. Its totals, lists and timeline are read back and compared with figures worked out by hand. Its layout is measured at three widths, with each text as one long word.

## Stet's page parts
It uses the starter's look, data_table, sortable, uploads, combobox, dialog, toasts, tooltips and icons. It leaves tabs, since routes and offers are best read together, and menus and shortcuts, since no screen has more than a few commands. It leaves zoomable too, since the timeline fits its width and zooming would hide the shops' names.

## Putting it online
Stet's pages are experimental, and `stet doc KNOWN.pages` lists their known bugs.

For a hosting service, run `stet release --verify --target x86_64-linux-gnu` and then `stet deploy docker`, which adds a Dockerfile and out/backup. Ship everything in out/, and give it these settings. `stet doc DEPLOY BACKUPS` has the rest.
- HOST=0.0.0.0 serves other machines, and PORT is 8080 by default. HOSTS lists the names that people call it by, separated by commas, such as notes.example.com or a router's nas.lan or nas.fritz.box. The server refuses any other, apart from an address or a local name such as localhost.
- STET_BEHIND_PROXY=https says that a proxy in front of it handles TLS. With no proxy, as on a local network, set it to `none`. Passwords and cookies then travel unencrypted.
- DATA is the folder that it saves in, which has to be on a disk that lasts. After the first start, set DATA_THERE=1, so that it won't start empty if that disk is missing. Back it up with `out/backup --from FOLDER --to NEW_FOLDER`, and never with cp.
- Once a step has been given up or a part reopened, a release from before re-routing won't start on that folder. Take a backup before you upgrade from one.
- ADMIN_EMAIL and ADMIN_PASSWORD add an admin. Use an address that's yours, since its mail can reset the password. If no admin can sign in, a new address adds another.
- SMTP is the mail relay's HOST:PORT, and SMTP_LOGIN is user:password@HOST if it needs a login. MAIL_FROM is the sender's address, and SITE_URL is where a mail's links lead.
