# Reviews

## 2027-01-09, at f9c3b91
One small bug, and eight things for the owner to decide.

### What was tried
- **The built server, against a separate model.** 240 random carriers, with crowded pairs and many ties, took about 1,000 sales and 3,350 attempts to correct a town. The miles, totals, losses, previews of a sale and merged pairs all agreed, and no refused correction changed anything.
- **Crashes and races.** Eight kills during corrections of 1,000 rows lost nothing, and left none half made. Of eight sales of one trip at once, exactly one succeeded, 20 times over.
- **Size.** 1,000 trips, 2,000 shippers, 6,000 loads and 500 pairs, with up to 900 sales, 4,000 loads at one shipper, or thousands of towns. No query that was timed took over 0.4 seconds.
- **The page.** Forms and questions left open across a sale, a release, a correction, a handover and midnight. Lost replies, a second person signing in over an unsaved note, another salesperson's signing screen, and repeated and withdrawn invitations. Odd names, towns, numbers and dates, and a phone's screen.

Not tried: data from an earlier release, backups and a real mail relay.

### Bugs
1. **A pair's towns aren't always in alphabetical order.** This is only in how they're shown.
   - Input: on the Nearby screen, pair "Denton, TX" with "DeSoto, TX", or "Lafayette, GA" with "LaGrange, GA".
   - Right answer: "Denton, TX and DeSoto, TX", and "Lafayette, GA and LaGrange, GA". NOTES.md says that a pair's towns are "shown in alphabetical order".
   - What it did: it showed "DeSoto, TX and Denton, TX", and "LaGrange, GA and Lafayette, GA".

### For the owner to decide
Each of these was seen, and each could be meant. Those that could hurt most come first.

1. **A salesperson can pass a sold trip to another company by renaming its shipper.** Sam sells the Memphis trip to Acme, edits Acme's name to "Zenith Steel", and adds a new Acme. The trip then says "Sold to Zenith Steel". No dispatcher was asked, and the history's only line is "Sam signed Acme". Should renaming a shipper that has a deal need a dispatcher, or add a line?
2. **One truck's trip can be sold twice, under two ways of writing its number.** With truck 12's Tuesday trip from Memphis sold to Acme, the same trip is accepted for "012" or "Truck 12", and Sue sells it to Bolt. NOTES.md names this gap. Likewise "Acme Inc" can be added beside Acme, for a second salesperson.
3. **Logging a call drops the next one that was planned, unless its day is typed again.** Sam plans to call Acme on March 5. On March 1, Meg logs "No answer". Her form's "Call again on" starts blank, and saving it leaves Acme with no next call. Neither the form nor NOTES.md says so.
4. **A misspelled town can't be corrected once any deal has it.** After Sue sells a Tusla trip to Cask, Tusla to "Tulsa, OK" is refused, so Acme's Tulsa loads still match nothing. The ticket says that every trip and load gets the name. This is the open question in NOTES.md.
5. **A wrong correction can't be undone, and leaves no trace in the app.** Correcting "Memphis, TN" to "Tulsa, OK", which is in use, makes the 285-mile Memphis trips into Tulsa trips at one press. The form's warning is the same whether or not the typed town is in use, and the history gets no line.
6. **Half of an edit can be saved onto a trip that has just been sold.** Dee is changing the Memphis trip to Dallas and 425 miles when Sue sells it at $600. The form says that it's sold and that "Dallas, TX" may not have been saved, but keeps the 425. One press saves a 425-mile trip from Memphis, and the deal reads $1.41 a mile in place of $2.11.
7. **Some common ways of writing a town make a second town, with no warning.** "Ste. Genevieve, MO" and "Sainte Genevieve, MO" are two, and so are "N. Little Rock, AR" and "North Little Rock, AR". NOTES.md names this gap. "Toronto, ON, CA" is saved as "Toronto ON, CA", a town in California.
8. **Removing a shipper also erases what a colleague has only just added.** While Sam is being asked "Remove Acme?", Meg logs a quote and adds a load. His Remove isn't stopped, and both go for good.
