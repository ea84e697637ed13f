# Reviews

Bugs 1, 2, 4, 5 and 6 have since been fixed. The owner has left bugs 3 and 7, and the gaps, as they are.

## January 9, 2027, at d6dfaf8
I read the server and the page, played scenes, and drove the built server over HTTP and in Chromium. I tried stale and offline screens, a shared device, drafts, typed prices, odd ids, dates and names, and re-routing a part twice. I tried drawings that were empty, too large, too many or scripts, and leaving the screen during an upload. Forty races of two awards and a withdrawal each had one winner. With 65,000 offers on 200 open parts, no list took over 0.3 s, one part's routes agreed with a separate search, and the designer's list was the same after a kill. I saw no panic, wrong total or leaked price.

The people and dates below are those of `awarded_market` in src/market.tests, unless it says otherwise.

### Bugs, worst first
1. **A shop that withdraws an offer loses its warning that the work has changed, and can be held to a drawing that it never saw.**
   - Input: Ann's open part has one step and a drawing, base.step. Bo has a $300 offer, and has the part on his screen. Ann replaces base.step with another file of that name. Eleven minutes later, without reloading, Bo withdraws his offer, and quotes $123.
   - Right: the quote is stopped once, and he's told why. NOTES.md says so of "the shop's next offer or confirmation" whenever a part gets a new revision while it's on the screen.
   - Seen: it was saved at once for the new revision, with no warning, and Ann awarded it. Confirming another of his offers goes through unwarned too, as it did after she changed the quantity from 4 to 400. With a wait of nine minutes, he is stopped. He isn't if the change comes while his withdrawal is on its way, with a wait of only seconds.
2. **"Mark as sent" on a stale screen records the part as going to a shop that it wasn't sent to.**
   - Input: on March 3, Bo's screen says "Send it to cy Co", and loses its connection. Cy gives up, and Ann reopens the part and awards joining to Di. Bo, whose screen still names Cy, enters the tracking number and presses "Mark as sent". The connection comes back two seconds later.
   - Right: Bo is stopped and told that the next shop has changed, as a stale award, reopening or offer is. Nobody should be told that the parcel is going to Di, and a sent step can't be taken back.
   - Seen: it was saved with no warning. Ann and Di read "On its way to di Co for step 2 (Joining), expected Mar 5", and Di is given the tracking number of the parcel for Cy. Cy isn't told to hold or return it. Bo's card just changes to Di's address.
3. **A shop is refused a name that differs from another's by a vowel, in Hindi or Thai.** This one is minor.
   - Input: one shop is called "कमल" (Kamal), and another asks for "कोमल" (Komal). Or "ดี", and then "ดู".
   - Right: both are accepted. They're different words, and NOTES.md says that names are compared by their letters "in any script", and that even an accent makes a difference.
   - Seen: "That name is taken by another shop."

### For the owner to decide
I saw each of these. Most are gaps that README.md or NOTES.md already names.
- **A newcomer can still pass for a shop exactly.** The name U+202E followed by "gninihcaM oB" is accepted, and Chromium draws it just as it does "Bo Machining". The timeline and the offers showed two shops that couldn't be told apart. Should a name be allowed to change the text's direction?
- **Anyone who can make 60 accounts can take the board down.** With 50 designers who each had 200 of the largest parts, the board was a 75 MB reply. With 60, it failed with status 507.
- **A new route can be one that the part can't make.** Ed gives up plating, and Ann reopens it. On March 8, Bo still hasn't sent the part to Cy. Ann is shown that he's late, but is also told that plating can start on March 10, the day that the part would only reach Cy. She can award that route.
- **Canceling doesn't tell the first shop what to do with the part.** Cy gives up, Bo is told to hold the part, and Ann reopens it and cancels. The line had said that the part was at Bo's, but he's only told that he's released. Should he be told to return it?
- **While a returned part's new shop is told to hold it, the designer isn't told to send it on.** Di has replaced Cy, and Ann reads "Send it on to this shop, which needs it on Mar 13". When Ed gives up and she reopens plating, that goes. The line still says "through ann Co", and new routes still count on Di having finished by March 14.
- **The line can put the part at a shop that never had it.** Di replaces Cy on March 9, gives up that day, and is released. From March 13 the line says "At di Co", and other shops can't start before March 17, though Ann would have no reason to send it to Di.
- **The line and the card can seem to disagree.** Bo sends on March 8. On March 9 the line says that the part is on its way to Cy, while Cy's card says "1 day late", and Ann is told that "cy Co is late".
- **A late shop can't be released once the next step is given up.** Bo is 5 days late when Cy gives up. He is then holding the part, and Ann can only reopen it from joining.
- **A stale Cancel can do more than its dialog said.** One of Ann's screens is offline while she awards the part and reopens it from another. The first warns that it's out of date, and says only that "its offers lapse". Canceling there released the kept steps too.

## January 9, 2027, at 1def117
This second review looked where the first didn't, and numbers its bugs on from there. In scenes, some of them in Chromium, I tried ended sessions, hidden tabs, double presses, failed uploads, a part that's changed while it's being edited, the tables' searches and sorting, prices in other languages, long timelines, and 300 random steps on a reopened part. On the built server I tried inviting and disabling people at each rank, odd file names, one drawing on two parts across a kill, replacing a 10 MB drawing 210 times, and a designer with 5,000 of the largest parts, whose list took 0.2 s. I saw no panic, wrong total or lost drawing. I didn't try a release, a deploy or a backup.

### Bugs, worst first
4. **A shop that signs in again isn't warned that the work has changed, and can be held to a drawing that it never saw.** The harm is that of bug 1, but nothing is withdrawn.
   - Input: Ann's open part has a drawing, base.step. Cy has the part on her screen, and has typed a $123 offer. Her password is changed on another device, which ends her session. Ann replaces base.step with another file of that name. Cy signs in again in the dialog over the part, without reloading, and presses "Send offer".
   - Right: the offer is stopped once, and she's told why, as NOTES.md says. She is stopped if her session hasn't ended, or if the change came before it ended.
   - Seen: it was saved at once for the new revision, with no warning, and Ann awarded it. Only the revision's number had changed, behind her form. It also happens when a session just runs out, 30 days after signing in. Bo left the part in a hidden tab overnight, and signed in again. His new quote went through unwarned, and so did a confirmation in another run.
5. **One part's upload is shown as another's, and "Try again" there changes the first part.**
   - Input: start from `open_market`, and have Ann post a second part, Part B. On Cold plate she adds a.step while offline, and it fails. Back online, she goes by "Parts" to Part B, and presses "Try again".
   - Right: Part B's screen doesn't list a.step, or else says which part it's for. A button among one part's drawings shouldn't revise another part without saying so.
   - Seen: a.step is listed under Part B's "Add drawings", with nothing to say that it's Cold plate's. After "Try again" it vanishes with no message, and Part B has no drawing. Cold plate gets it and goes to revision 2, which takes its offers off both routes. An upload that's still on its way is listed under the wrong part too, with a Cancel button.
6. **Searching the board for a process finds nothing.**
   - Input: start from `open_market`. Ed, who plates, types "Plating" in the board's search box.
   - Right: Cold plate is found, since its row says "Plating". Its name, designer, material, quantity and deadline are all searched, and "Your offers" does find a process.
   - Seen: "No results", so he'd take it that there's no plating to quote for. A designer's list of parts does the same.
7. **The timeline's dates never have a year.** This one is minor.
   - Input: start from `open_market`, and move the deadline to June 1, 2028. Di offers plating for March 15–18, 2028.
   - Right: the axis says where 2028 begins. NOTES.md says that a date is shown with its year unless it's in this year.
   - Seen: it runs from "Mar 2" to "Mar 8", which is in 2028, with no year on it. The route's button and summary do have the year.

### For the owner to decide
I saw each of these, and none breaks a rule in NOTES.md.
- **A shop can learn a rival's price by posing as the designer.** It joins again as a designer called "ann Co", and posts a copy of Ann's part. Cy's board has two rows that read exactly alike. Cy quotes $500 on the copy, and the impostor reads it. Should designers' names be unique, as shops' are?
- **One late parcel can force a blameless shop to be released.** Bo sends a day late, so joining is in trouble until it's sent. On March 8, Cy's due day, Ed gives up plating. Cy is now held and can't send, and Ann can't reopen from plating. To replace Ed she has to release Cy, who may have done the work, and who loses the $500 award.
- **One press of Enter marks a step as sent for good, even before the part has arrived.** Bo sends on March 4, and that day Cy presses Enter in the empty tracking field. Nothing asks first. On March 9, Ann reads that the part is at Ed's, and that nothing is in trouble. Cy can't now be late or be released.
- **The designer loses the address and phone of the shop that has her part.** Bo has sent it to Cy, and Ann reopens from joining. Cy's details leave her screen. Once she has awarded Di, she reads "The part comes back to you first", but not who from. If she cancels instead, nothing tells her that it's coming back.
- **Winning shops aren't told that the designer has been disabled.** Bo's screen doesn't change at all. If Cy then gives up, nobody can reopen the part, and on March 25 Bo is still told to hold it for a new award.
- **A date hint can come from an offer that's on no route.** Bo sends on March 4, Ann reopens on March 9, and Di confirms March 10–13, though she couldn't start until March 13. Ed reads "The step before could get it to you on Mar 15", and his offer for that day is shown as open, but Ann has no route.
