# Three Shops, One Prototype

A quote board for heat sink prototypes. A designer posts a part as a list of steps with a deadline, and shops quote for single steps. The app links the offers whose dates connect after shipping, and shows the cheapest route for each finishing date on a timeline. The designer awards one, and each shop then sees who it gets the part from and who it sends it to.

    stet run --watch    # serves it at http://127.0.0.1:8081, and needs Node 22.15 or later
    stet test           # runs the tests, one of which needs Chromium
    stet prove          # proves the claims

It needs no settings or data. Create an account, with the code that `stet run` prints in place of a mail, and choose to be a designer or a shop. Use another browser profile for the other side. Staff can invite and disable members, and admins give roles and can demote or disable each other.

NOTES.md has the rules and the open questions. In src/, start with chain.stet (what a route is), search.stet (finding the cheapest), rules.stet (what every change has to obey) and access.stet (who sees what). The page starts in site/src/app.stet.

## What's proved
- **The search misses nothing.** Each route that it finds has one offer for each step, leaves the full shipping time between different shops, lies between today and the deadline, and has the right total. For any other such route, it finds one that finishes the same day for no more. Handing it the right offers and prices, and showing its answer, are only tested.
- **No call can save a bad award.** An award is such a route, of offers for the part's current revision, each still at the revision that the designer's page sent. Any change to an offer or to a part's work raises its revision. That the page sends what it showed, and that a good award goes through, are only tested.
- **An awarded or canceled part never changes,** and nor do its offers.
- **People change only what's theirs:** their profile, a designer's parts, a shop's offers, and the steps that it won, in order. Nobody changes sides.
- **Only four functions can open a saved price or address.** A price opens for its shop, or for the part's designer, who can't be a shop. An address opens for its owner, and otherwise only for the part's designer or a shop on its awarded route: a neighbor, if it's a shop's. That they fetch the right rows, and what their callers pass on, are only tested.

The proofs take Stet's store and sign-in on trust.

## What's only tested
- That no reply to a shop depends on another shop's price or note, before or after an award. One scene is played with two different prices, and the replies are compared.
- Who can see which parts, the limits in NOTES.md, and accounts.
- Races, lost replies, restarts and disk failures.
- All of the page. Its totals, lists and timeline are read back and compared with figures worked out by hand.

## Stet's page parts
It uses the starter's look, data_table, sortable, uploads, combobox, dialog, toasts, tooltips and icons. It leaves tabs, since routes and offers are best read together, and menus and shortcuts, since no screen has more than a few commands. It leaves zoomable too, since the timeline fits its width and zooming would hide the shops' names.

## Putting it online
Stet's pages are experimental, and `stet doc KNOWN.pages` lists their known bugs.

For a hosting service, run `stet release --verify --target x86_64-linux-gnu` and then `stet deploy docker`, which adds a Dockerfile and out/backup. Ship everything in out/, and give it these settings. `stet doc DEPLOY BACKUPS` has the rest.
- HOST=0.0.0.0 serves other machines, and PORT is 8080 by default. HOSTS lists the names that people call it by, separated by commas, such as notes.example.com or a router's nas.lan or nas.fritz.box. The server refuses any other, apart from an address or a local name such as localhost.
- STET_BEHIND_PROXY=https says that a proxy in front of it handles TLS. With no proxy, as on a local network, set it to `none`. Passwords and cookies then travel unencrypted.
- DATA is the folder that it saves in, which has to be on a disk that lasts. After the first start, set DATA_THERE=1, so that it won't start empty if that disk is missing. Back it up with `out/backup --from FOLDER --to NEW_FOLDER`, and never with cp.
- ADMIN_EMAIL and ADMIN_PASSWORD add an admin. Use an address that's yours, since its mail can reset the password. If no admin can sign in, a new address adds another.
- SMTP is the mail relay's HOST:PORT, and SMTP_LOGIN is user:password@HOST if it needs a login. MAIL_FROM is the sender's address, and SITE_URL is where a mail's links lead.
