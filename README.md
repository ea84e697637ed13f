# Three Shops, One Prototype

A quote board for heat sink prototypes. A designer posts a part as a list of steps with a deadline, and shops quote for single steps. The app links the offers whose dates connect after shipping, and shows the cheapest route for each finishing date on a timeline. The designer awards one, and each shop then sees who it gets the part from and who it sends it to. A line on the part's screen tells them all where it is now. If a shop is late or drops out, the designer reopens the part from that step, and awards a new route for the rest.

Returns aren't tracked. When a released shop is told to return the part, nothing records that it did, or that the designer sent it on. The new route just allows twice the shipping time for both trips. Arrivals aren't tracked either, so the line puts the part at a shop from the day that it's due there.

    stet run --watch    # serves it at http://127.0.0.1:8081, and needs Node 22.15 or later
    stet test           # runs the tests, some of which need Chromium
    stet prove          # proves the claims

It needs no settings or data. Create an account, with the code that `stet run` prints in place of a mail, and choose to be a designer or a shop. Use another browser profile for the other side. Staff can invite and disable members, and admins give roles and can demote or disable each other.

NOTES.md has the rules and the open questions. In src/, start with chain.stet (what a route is), search.stet (finding the cheapest), progress.stet (how each step stands, and what's in trouble), whereabouts.stet (where the part is now), rules.stet (what every change has to obey), access.stet (who sees what) and privacy.stet (that prices stay secret). The page starts in site/src/app.stet.

## What's proved
- **A designer is shown the cheapest route for each date.** Of all the routes that could be awarded, none finishes on a day that isn't shown, or costs less than the one that's shown for its day. Each route that's shown could be awarded, and has its offers' saved prices and dates, and the right total, which includes any kept steps. This ends at the server's reply. Which of two tied routes is shown, the reason that's given when there's none, and the total in the designer's list of parts are only tested.
- **Every good award goes through, and no call can save a bad one.** A good one has one offer for each step that isn't kept, leaves the full shipping time between different shops, and lies between today and the deadline. Its offers are for the part's current revision, and each is still at the revision that the page sent. Neither the shops that it accepts nor its designer are disabled, and it changes nothing else about the part. That the page sends what it showed, and that no step is listed twice, are only tested.
- **No shop is held to work that has changed, or to faster shipping than it quoted for.** An offer is saved only for the revision that the shop's page sent, and only if that's the part's current one. Any change to a part's work or drawings raises its revision, as does any shortening of its shipping time, and any change to an offer raises the offer's. A new offer is saved with just the price, dates and note that were sent. That a changed one has what was typed, and that a shop is warned of a change while it reads, are only tested. The deadline can still move under an offer, and the shipping time can grow.
- **A step keeps its winner, price and dates until it's released, and a sent step is never released.** A canceled part and its offers never change, and nor do an awarded one and its offers until it's reopened. The offers for kept steps are frozen, and a reopened part's work, drawings and shipping time never change. Canceling releases just the unsent steps.
- **A part is reopened only from its first step in trouble, and every such reopening goes through,** if it's her part, she has room for it, and it would release just the offers that the page sent. Each shop that it releases has a notice saved for it. Which kind of trouble is named, what a notice shows, and the notices for canceling and for holding or returning the part are only tested.
- **A released step goes only to an offer that was made or confirmed since the last reopening, on a route that the part can reach in time.** That assumes that a held step will be sent when it's due. This rule and what's in trouble are proved from three saved facts: which shop was left with the part, when a returned part reaches its new shop, and when a hold ended. That those are saved rightly is only tested, as is the earliest start that a shop is shown.
- **Only a step's winner gives it up, before it's sent, and that's never undone.** That a step can't be sent while it's given up or held is proved too, but working out which are held is only tested.
- **A part that's on hold takes no offers.** While a designer is disabled, no offer for their parts is made or changed. An offer is only marked as needing confirming while its part takes offers.
- **No designer can post or reopen beyond 200 open parts, or post more than 5,000.** That they can post that many, and that the board then opens, are only tested.
- **People change only what's theirs:** their profile, a designer's parts, a shop's offers, and the steps that it won, in order. Nobody changes sides, and a step that has been sent stays sent.
- **No change gives a shop another shop's name,** even a disabled one's. That names are compared by just their letters and digits, ignoring case, and that a free name is accepted, are only tested. Merely similar names aren't caught, such as "Bo's Machining 2", or one with a 0 or a Cyrillic о for its o. Shops that already share a name keep it.
- **What a shop is told doesn't depend on another shop's price, note or reason for giving up.** That covers the replies and refusals of the twelve queries that read those, and of a shop's seven mutations, which src/privacy.stet lists. It doesn't cover a drawing's download, any other export, a price that a designer's call might copy into another row, or how long a reply takes. Other shops' dates aren't secret, and nor is whether a shop won or gave up.
- **Only five functions can open a saved price, reason or address.** A price or a reason opens for its shop, or for the part's designer, who can't be a shop. An address opens for its owner. Otherwise a winning shop's opens only for the part's designer and that shop's neighbors, and the designer's only for the shops on the route or released from it. Other code could still compare a price with a guess, which only the rule above and the tests would catch.
- **Each job names the right people.** A shop is sent only the steps that it won, each with the awarded price and dates. Its neighbors are the shops that won the steps on either side, or the designer where the part goes back through her, and each company comes with its own address. That no job is left out, and the neighbors' dates and tracking, are only tested.
- **The line that says where the part is goes to just its designer and the shops that have an awarded or kept step.** It has the shop's name for the designer, that shop and the step's neighbors, and for nobody else.
- **Everyone who is sent that line at the same moment gets the same step, state and date, and they agree with that step's card.** It follows the step after the last one that was sent, and says that the part is on its way until just the day that it's due to arrive. A card doesn't say that, so meanwhile it may say that the step is late, held or given up. This ends at the server's replies, and rests on the saved facts about re-routing above. Whether a step is due, late, held or given up is worked out once for both, and that it's right is only tested. So are the line's words, and that an open screen keeps up.
- **A part opens only for its designer, a shop that has an offer for it or was released from it, or any shop while it's on the board.** That's proved of the functions in src/access.stet that fetch a part, the board and a designer's list. That each export gets its parts from those is only tested.

The compiler also checks that only share/calendar.stet calls `time.date`, and that the page never calls `locale.local_date`. That the board's day ends at midnight Pacific Standard Time, and that an open screen follows it, are only tested.

The proofs take Stet's store and sign-in on trust, and that no id is given out twice. They say nothing of a call that panics. The rules in `State.rules` are about changes, so they don't vouch for rows that another release saved.

## What's checked as it runs
Two rules are checked on every change, and not proved: only staff set someone else's name, and only staff disable or enable someone. The limits on a single value, such as a price, are checked as it comes in.

## What's only tested
- That no route at all, including one that's added later, tells another shop, another designer, an admin or a visitor what a shop has quoted. Scenes are played twice with different prices, and the replies are compared. The price is guessed, revised, withdrawn, confirmed, awarded or beaten, and the part is sent all the way. Another scene does the same for a reason and a price while the part is re-routed.
- That a fair request is accepted and doesn't panic, and that the lists, standings, date hints and the line that says where the part is are right. src/model.tests compares them with a plain model, over random histories of one part, which is re-routed again and again.
- That a store from the release before re-routing opens, and that its award can be re-routed. src/previous_release/ has one.
- The other limits in NOTES.md, and accounts. That includes the server's list of who is disabled, on which the proofs rely.
- Stale screens, races, lost replies, restarts and disk failures.
- All of the page. Its totals, lists and timeline are read back and compared with figures worked out by hand. Its layout is measured at three widths, with each text as one long word.

## Stet's page parts
It uses the starter's look, data_table, sortable, uploads, combobox, dialog, toasts, tooltips and icons. It leaves tabs, since routes and offers are best read together, and menus and shortcuts, since no screen has more than a few commands. It leaves zoomable too, since the timeline fits its width and zooming would hide the shops' names.

## Putting it online
Stet's pages are experimental, and `stet doc KNOWN.pages` lists their known bugs.

For a hosting service, run `stet release --verify --target x86_64-linux-gnu` and then `stet deploy docker`, which adds a Dockerfile and out/backup. Ship everything in out/, and give it these settings. `stet doc DEPLOY BACKUPS` has the rest.
- HOST=0.0.0.0 serves other machines, and PORT is 8080 by default. HOSTS lists the names that people call it by, separated by commas, such as notes.example.com or a router's nas.lan or nas.fritz.box. The server refuses any other, apart from an address or a local name such as localhost.
- STET_BEHIND_PROXY=https says that a proxy in front of it handles TLS. With no proxy, as on a local network, set it to `none`. Passwords and cookies then travel unencrypted.
- DATA is the folder that it saves in, which has to be on a disk that lasts. After the first start, set DATA_THERE=1, so that it won't start empty if that disk is missing. Back it up with `out/backup --from FOLDER --to NEW_FOLDER`, and never with cp.
- Once a step has been given up or a part reopened, a release from before re-routing won't start on that folder. Take a backup before you upgrade from one.
- ADMIN_EMAIL and ADMIN_PASSWORD add an admin. Use an address that's yours, since its mail can reset the password. If no admin can sign in, a new address adds another.
- SMTP is the mail relay's HOST:PORT, and SMTP_LOGIN is user:password@HOST if it needs a login. MAIL_FROM is the sender's address, and SITE_URL is where a mail's links lead.
