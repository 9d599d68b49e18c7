# Reviews

## 2027-01-09, at f9c3b91
One small bug, and eight things for the owner to decide.

### What was tried
- **The built server, against a separate model.** 240 random carriers, with crowded pairs and many ties, took about 1,000 sales and 3,350 attempts to correct a town. The miles, totals, losses, previews of a sale and merged pairs all agreed, and no refused correction changed anything.
- **Crashes and races.** Eight kills during corrections of 1,000 rows lost nothing, and left none half made. Of eight sales of one trip at once, exactly one succeeded, 20 times over.
- **Size.** 1,000 trips, 2,000 shippers, 6,000 loads and 500 pairs, with up to 900 sales, 4,000 loads at one shipper, or thousands of towns. No query that was timed took over 0.4 seconds.
- **The page.** Forms and questions left open across a sale, a release, a correction, a handover and midnight. Lost replies, a second person signing in over an unsaved note, another salesperson's signing screen, and repeated and withdrawn invitations. Odd names, towns, numbers and dates, and a phone's screen.

Not tried: data from an earlier release, backups and a real mail relay.

### Bugs
1. **A pair's towns aren't always in alphabetical order.** This is only in how they're shown.
   - Input: on the Nearby screen, pair "Denton, TX" with "DeSoto, TX", or "Lafayette, GA" with "LaGrange, GA".
   - Right answer: "Denton, TX and DeSoto, TX", and "Lafayette, GA and LaGrange, GA". NOTES.md says that a pair's towns are "shown in alphabetical order".
   - What it did: it showed "DeSoto, TX and Denton, TX", and "LaGrange, GA and Lafayette, GA".

### For the owner to decide
Each of these was seen, and each could be meant. Those that could hurt most come first.

1. **A salesperson can pass a sold trip to another company by renaming its shipper.** Sam sells the Memphis trip to Acme, edits Acme's name to "Zenith Steel", and adds a new Acme. The trip then says "Sold to Zenith Steel". No dispatcher was asked, and the history's only line is "Sam signed Acme". Should renaming a shipper that has a deal need a dispatcher, or add a line?
2. **One truck's trip can be sold twice, under two ways of writing its number.** With truck 12's Tuesday trip from Memphis sold to Acme, the same trip is accepted for "012" or "Truck 12", and Sue sells it to Bolt. NOTES.md names this gap. Likewise "Acme Inc" can be added beside Acme, for a second salesperson.
3. **Logging a call drops the next one that was planned, unless its day is typed again.** Sam plans to call Acme on March 5. On March 1, Meg logs "No answer". Her form's "Call again on" starts blank, and saving it leaves Acme with no next call. Neither the form nor NOTES.md says so.
4. **A misspelled town can't be corrected once any deal has it.** After Sue sells a Tusla trip to Cask, Tusla to "Tulsa, OK" is refused, so Acme's Tulsa loads still match nothing. The ticket says that every trip and load gets the name. This is the open question in NOTES.md.
5. **A wrong correction can't be undone, and leaves no trace in the app.** Correcting "Memphis, TN" to "Tulsa, OK", which is in use, makes the 285-mile Memphis trips into Tulsa trips at one press. The form's warning is the same whether or not the typed town is in use, and the history gets no line.
6. **Half of an edit can be saved onto a trip that has just been sold.** Dee is changing the Memphis trip to Dallas and 425 miles when Sue sells it at $600. The form says that it's sold and that "Dallas, TX" may not have been saved, but keeps the 425. One press saves a 425-mile trip from Memphis, and the deal reads $1.41 a mile in place of $2.11.
7. **Some common ways of writing a town make a second town, with no warning.** "Ste. Genevieve, MO" and "Sainte Genevieve, MO" are two, and so are "N. Little Rock, AR" and "North Little Rock, AR". NOTES.md names this gap. "Toronto, ON, CA" is saved as "Toronto ON, CA", a town in California.
8. **Removing a shipper also erases what a colleague has only just added.** While Sam is being asked "Remove Acme?", Meg logs a quote and adds a load. His Remove isn't stopped, and both go for good.

## 2027-01-09, a second review, at d5b6e34
Two small bugs, both in searching a table, and five more things for the owner to decide. This review looked where the one above didn't, and found no lost data and no wrong miles.

### What was tried
- **Earlier releases.** Data saved by builds of 630bed0, 2f71462 and b31c0fb opened with its list, history and calls. The first had twin trips, twin shippers and towns in no real state, which were then worked on. Going back, and starting on a town in two spellings, went as README.md says.
- **Mail, through a stand-in SMTP relay.** Invitations, codes to join and resets, with refused, deferred and odd addresses, disabled accounts, and a restart while the relay was down.
- **The data folder and the settings.** A journal that was cut short, emptied or had one bit changed stopped the start, with the reason. So did a second server on one folder, and a mistyped TZ. A linked folder worked.
- **Many people at once.** With 1,000 trips, 2,000 shippers, 6,000 loads and 500 pairs, twenty people who asked for the list together all had it within 0.8 seconds, and a save didn't wait for them. A history of 300 lines paged back in order.
- **The page.** The tables' searches, sorts, filters and pages. A call's unsaved note through a handover, a demotion, a restart, a second tab, an ended session and 100 days. Two people changing one deal's terms, a screen that's offline, a tab hidden for 33 days, browsers in other time zones and languages, and dark mode.

Not tried: backups, since `stet deploy` doesn't run in this copy of the toolchain, and a relay that needs TLS or a login.

### Bugs
1. **Searching the deals for a trailer finds nothing, though each row shows one.**
   - Input: sell a reefer trip from Tulsa on Thursday. On the Deals screen, whose row then says "Thursday · Reefer", search for "Reefer".
   - Right answer: that deal, as for "Thursday" or "Tulsa" in the same cell. A dispatcher would take no results to mean that no reefer is sold.
   - What it did: it said "No results". It did the same for "Dry van" with a dry van's deal.
2. **Searching the prospects brings up shippers whose rows have nothing like what was typed.**
   - Input: in a scene, after `open_office()`, search the Prospects screen for "fee", or for "0668". A trip's id differs on each real server, so there, search for a few characters from the end of an open, matched trip's address, `/trips/…`.
   - Right answer: no results, since no name, town, day, stage or number in any row has that.
   - What it did: "fee" listed Acme and Bolt, and "0668" listed all three shippers. Each is part of the id of a trip that they would fill. With 40 more shippers, "465" listed one with 600 miles above Acme, which has 465.

### For the owner to decide
Each of these was seen, and each could be meant. Those that could hurt most come first.

1. **One load can be entered twice, and then counts twice and is sold twice.** Acme has a Tuesday load from Memphis, and Sam adds the same one again with no warning. With two trucks in that lane, Acme goes from 465 miles to 750, and both trips can be sold to it. It may really send two truckloads, but a twin trip or shipper is refused, and NOTES.md doesn't mention twin loads. Should the form ask?
2. **A manager can in effect turn down a request for a release.** Sam asks for a release from Acme, and Meg presses "Take back the request". It leaves the dispatchers' count, and the history says "Meg kept the trip sold to Acme", in the same words as for a dispatcher's refusal. The table in NOTES.md says that a manager can't turn a request down, and doesn't say who may take one back.
3. **A trip's screen shows old deals as if they were for the route that it has now.** Dee releases the Memphis trip from Acme, and edits it to Dallas and 425 miles. Under "Dallas, TX → Springfield, MO", its history says "Sam signed Acme to a trial until Mar 12, 2027 at $600 a load", with no word of Memphis. The Deals screen's history does give each line's route.
4. **An invitation that can't be used looks like one that's waiting.** If the relay refuses the address, the invitation is accepted as usual, and only the server's log says that the mail failed. The person is still listed as "Invited", as they are once their link has expired, or has been ended by disabling and then enabling them.
5. **An accent makes a second shipper, though not a second town.** "Jose Foods" is accepted beside "José Foods", so two salespeople could call the same one.
