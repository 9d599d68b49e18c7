# Freight for the Way Home

This web app helps a trucking carrier fill the trucks that come home empty. Dispatchers enter those weekly trips. Salespeople record shippers' regular loads, log their calls, and sign each load to a trial or a contract. The app ranks shippers by the empty miles that they would remove, and when one signs, its rivals drop down the list on everyone's screen.

NOTES.md has the rules and who may do what, and AGENTS.md is a guide to the code. The page uses Stet's own parts, except that the week's trips are cards and not a data table, since they're read as a schedule.

## Make a first sale
You need Stet, and Node 22.15 or later. This starts the app on a new, empty data folder:

    DATA=$(mktemp -d) ADMIN_EMAIL=you@example.com ADMIN_PASSWORD=a-long-password stet run

Open http://127.0.0.1:8080 and sign in with that address and password. You're a manager, who can do every step here.

1. On **Trips**, add a trip for truck 12 from "Memphis, TN" to "Springfield, MO": a dry van on Tuesday, 285 miles. Add another for it from "Tulsa, OK" to "Springfield, MO": a reefer on Thursday, 180 miles.
2. On **Shippers**, add Acme. On its screen, add a load for each trip, with the same towns, day and trailer. Then add Bolt, with just the Memphis load.
3. Open **Prospects**. Acme is first with 465 miles, and Bolt is second with 285.
4. Open Acme, and press **Sign** beside its Memphis load. Enter a rate of 600, and press **Sell this trip**.
5. Open **Prospects** again. "Filled so far" is 285, and "Earned a week" is $600. Acme has 180 miles left. Bolt has lost its place, and its row says "Was #2. Lost 285 mi to Acme".

Only a dispatcher can release that trip. Invite one, and some salespeople, on **People**. `stet run` prints their mail instead of sending it. On **Nearby**, you can pair two towns, so that a load from one can fill a trip from the other.

## What's proved
`stet prove` proves these of the server. The proofs take Stet's store and sign-in on trust, and say nothing of a request that ends in an internal error.

- **No change to the data, even of a kind that's added later, can break these rules:**
  - A trip is never sold twice at once, and no load is sold onto two trips.
  - A sold trip matches its load, and only a dispatcher releases it or changes its truck. Until it's released, it keeps its load, shipper, towns, day and trailer, and the shipper's name and the towns can only be respelled.
  - Only a dispatcher or a manager changes trips and pairs. Only a shipper's salesperson or a manager changes it, its loads or its deals' terms, or logs its calls. Only a manager renames a person, and never to another account's name.
  - Each sale, change of terms, change of a sold trip's truck and release adds a true line to the history. No line or logged call is ever edited.
  - No town is saved in two spellings.
- **The prospect list** has each prospect once, with the most miles first. A row's miles are the most that the shipper's unsold loads could remove together from open trips. That's checked on every call, by a proved check of an unproved search, so a wrong answer would give an error and never a wrong list.
- **A sale** is accepted exactly when its seller may make it, the trip is open, the load is unsold and matches, their towns, day, trailer and miles are as the seller saw them, and a trial's last day hasn't passed. **A release** is accepted exactly when a dispatcher asks and the deal is as they saw it. Neither changes another sale.
- **An open trip's screen** is sent every prospect's unsold loads that match it, though one may stand for several with the same towns.
- **Correcting a town** to a new spelling leaves the old one in no trip, load or pair, and moves no deal. A refusal changes nothing.
- **Each due call** is on the list of its salesperson, or else of every manager. Logging a call leaves a later one planned, unless the request says to change it.
- **Someone with no role** can't read the office's data by any of today's queries. The query for a shipper's calls gives them only to its salesperson or a manager.

Of the page, it's proved only that its own code never blanks a screen over a bad index, a division by zero or a value that doesn't fit its type.

## What's only tested
`stet test --scripts` runs the tests, the sale above among them. They're all that covers these:

- All that the page shows and sends, including its searches, and an edit that a sale overtakes.
- Which spellings count as one town or one name, which states are real, and which day it is. The proofs above rely on those.
- That the search for a shipper's most miles always passes its check, and which calls take a shipper off the list.
- Rivals, losses, totals, ties and the order of a trip's loads. Most are compared with a plain model, through generated days at the office.
- That the server refuses a truck's second trip on one day, a shipper with another's name and a town in no real state, and removes a shipper's loads and calls with it. The store also checks these as each change is saved, and the proofs don't show that those checks let a fair request through.
- That the other kinds of fair request are accepted, that only a manager invites people, gives roles or sees their addresses, that a manager is always left, and that no other reply gives away a call's note.
- Two people acting at once, screens that are behind, lost replies, crashes and restarts.
- Speed. With 1,000 trips, 2,000 shippers, 6,000 loads and 500 pairs, the list takes under a second. slow/crowded_carriers.sh times the hardest shapes.

## Limits
- Managers are trusted. They can disable each other, and one could invite a second address of their own as a dispatcher.
- Trucks "012" and "Truck 12" aren't truck 12, so one real trip can be entered and sold twice.
- "Acme Inc" can be added beside "Acme", and "Jose Foods" beside "José Foods".
- "Ste. Genevieve" and "Sainte Genevieve" are two towns, and "Toronto, ON, CA" is taken to be in California.
- A correction that makes two towns one can't be undone, and the form doesn't say whether yours will.
- Removing a shipper also removes any load or call that a colleague has only just added.
- If a released trip is moved, its screen shows its old deals as if they were for the new route. The Deals screen has the right one.
- An invitation whose mail failed, or whose link has ended, still shows as "Invited". Only the server's log tells of failed mail.
- Backups, and a mail relay that needs TLS or a login, haven't been tried. Stet's pages are experimental.

## Putting it online
Run `stet release --verify --target x86_64-linux-gnu` and then `stet deploy docker`, which adds a Dockerfile and out/backup. Ship everything in out/, and give it these settings. `stet doc DEPLOY BACKUPS` has the rest.

- HOST=0.0.0.0 serves other machines, and PORT is 8080 by default. HOSTS lists the names that people call it by, separated by commas. It refuses any other, apart from an address or a local name such as localhost.
- STET_BEHIND_PROXY=https says that a proxy in front of it handles TLS. With no proxy, set it to `none`, and passwords and cookies travel unencrypted.
- DATA is the folder that it saves in, on a disk that lasts. After the first start, set DATA_THERE=1, so that it won't start empty if that disk is missing. Back it up with `out/backup --from FOLDER --to NEW_FOLDER`, and never with cp. Don't load the sample carrier there, since the history of deals can't be erased.
- ADMIN_EMAIL and ADMIN_PASSWORD add a manager, called "Manager" until they're renamed. Use your own address, since its mail can reset the password. If no manager can sign in, a new address adds another.
- TZ is the office's time zone, such as America/Chicago, and decides which day is today. The default is the machine's, which is often UTC.
- SMTP is the mail relay's HOST:PORT, and SMTP_LOGIN is user:password@HOST if it needs a login. MAIL_FROM is the sender's address, and SITE_URL is where a mail's links lead.

## Upgrading
- A new release checks the saved sales and towns at its first start, but not the sellers or the history. If a town has two spellings, it changes nothing, stops, and names a row in its log. Retype that town in the release that's still serving, after releasing any sold trip that has it, and deploy again.
- Early releases could save a town in no real state, one truck or shipper twice, and a name that someone chose for themselves or shares. Those stay, so look over Trips, Shippers, People and the suggested towns.
- Once a pair of towns or a change of a sold trip's truck has been saved, a release from before those features may not start on the data. Go back by a backup.
