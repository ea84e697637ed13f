# Reviews

## January 9, 2027, at d6dfaf8
I read the server and the page, played scenes, and drove the built server over HTTP and in Chromium. I tried stale and offline screens, a shared device, drafts, typed prices, odd ids, dates and names, and re-routing a part twice. I tried drawings that were empty, too large, too many or scripts, and leaving the screen during an upload. Forty races of two awards and a withdrawal each had one winner. With 65,000 offers on 200 open parts, no list took over 0.3 s, one part's routes agreed with a separate search, and the designer's list was the same after a kill. I saw no panic, wrong total or leaked price.

The people and dates below are those of `awarded_market` in src/market.tests, unless it says otherwise.

### Bugs, worst first
1. **A shop that withdraws an offer loses its warning that the work has changed, and can be held to a drawing that it never saw.**
   - Input: Ann's open part has one step and a drawing, base.step. Bo has a $300 offer, and has the part on his screen. Ann replaces base.step with another file of that name. Eleven minutes later, without reloading, Bo withdraws his offer, and quotes $123.
   - Right: the quote is stopped once, and he's told why. NOTES.md says so of "the shop's next offer or confirmation" whenever a part gets a new revision while it's on the screen.
   - Seen: it was saved at once for the new revision, with no warning, and Ann awarded it. Confirming another of his offers goes through unwarned too, as it did after she changed the quantity from 4 to 400. With a wait of nine minutes, he is stopped. He isn't if the change comes while his withdrawal is on its way, with a wait of only seconds.
2. **"Mark as sent" on a stale screen records the part as going to a shop that it wasn't sent to.**
   - Input: on March 3, Bo's screen says "Send it to cy Co", and loses its connection. Cy gives up, and Ann reopens the part and awards joining to Di. Bo, whose screen still names Cy, enters the tracking number and presses "Mark as sent". The connection comes back two seconds later.
   - Right: Bo is stopped and told that the next shop has changed, as a stale award, reopening or offer is. Nobody should be told that the parcel is going to Di, and a sent step can't be taken back.
   - Seen: it was saved with no warning. Ann and Di read "On its way to di Co for step 2 (Joining), expected Mar 5", and Di is given the tracking number of the parcel for Cy. Cy isn't told to hold or return it. Bo's card just changes to Di's address.
3. **A shop is refused a name that differs from another's by a vowel, in Hindi or Thai.** This one is minor.
   - Input: one shop is called "कमल" (Kamal), and another asks for "कोमल" (Komal). Or "ดี", and then "ดู".
   - Right: both are accepted. They're different words, and NOTES.md says that names are compared by their letters "in any script", and that even an accent makes a difference.
   - Seen: "That name is taken by another shop."

### For the owner to decide
I saw each of these. Most are gaps that README.md or NOTES.md already names.
- **A newcomer can still pass for a shop exactly.** The name U+202E followed by "gninihcaM oB" is accepted, and Chromium draws it just as it does "Bo Machining". The timeline and the offers showed two shops that couldn't be told apart. Should a name be allowed to change the text's direction?
- **Anyone who can make 60 accounts can take the board down.** With 50 designers who each had 200 of the largest parts, the board was a 75 MB reply. With 60, it failed with status 507.
- **A new route can be one that the part can't make.** Ed gives up plating, and Ann reopens it. On March 8, Bo still hasn't sent the part to Cy. Ann is shown that he's late, but is also told that plating can start on March 10, the day that the part would only reach Cy. She can award that route.
- **Canceling doesn't tell the first shop what to do with the part.** Cy gives up, Bo is told to hold the part, and Ann reopens it and cancels. The line had said that the part was at Bo's, but he's only told that he's released. Should he be told to return it?
- **While a returned part's new shop is told to hold it, the designer isn't told to send it on.** Di has replaced Cy, and Ann reads "Send it on to this shop, which needs it on Mar 13". When Ed gives up and she reopens plating, that goes. The line still says "through ann Co", and new routes still count on Di having finished by March 14.
- **The line can put the part at a shop that never had it.** Di replaces Cy on March 9, gives up that day, and is released. From March 13 the line says "At di Co", and other shops can't start before March 17, though Ann would have no reason to send it to Di.
- **The line and the card can seem to disagree.** Bo sends on March 8. On March 9 the line says that the part is on its way to Cy, while Cy's card says "1 day late", and Ann is told that "cy Co is late".
- **A late shop can't be released once the next step is given up.** Bo is 5 days late when Cy gives up. He is then holding the part, and Ann can only reopen it from joining.
- **A stale Cancel can do more than its dialog said.** One of Ann's screens is offline while she awards the part and reopens it from another. The first warns that it's out of date, and says only that "its offers lapse". Canceling there released the kept steps too.
