# Freight for the Way Home

A trucking carrier's prospect list. Dispatchers enter the weekly trips on which trucks come home empty. Salespeople record shippers' regular loads, log their calls, and sign each load to a trial or a contract. A load can be from or to a town that's paired with its trip's on the Nearby screen, and then removes that many fewer miles. The app ranks shippers by the empty miles that they would remove, and when one signs, its rivals drop down the list on everyone's screen. On the Nearby screen, a manager can also correct a town's name in every trip, load and pair at once.

While a shipper has a deal, its name can only be respelled, in capitals, spaces and punctuation. So mending a real typo, such as "Amce" for "Acme", takes a release too: a dispatcher releases its trips, it's renamed, and they're sold to it again.

NOTES.md has the rules, and who may do what.

## Starting it
It's written in Stet, and needs Node 22.15 or later.

    ADMIN_EMAIL=you@example.com ADMIN_PASSWORD=a-long-password stet run --watch

Open http://127.0.0.1:8081 and sign in with those, as the first manager. On the People screen, give yourself a name, and invite a dispatcher and some salespeople. `stet run` prints their mail instead of sending it.

Managers are trusted to give roles, and can demote or disable each other. One could invite a second address of their own as a dispatcher, and then do what only a dispatcher may. All that's said below is of accounts, and not of the people behind them.

While it has no trips or shippers, the first screen offers a manager a sample carrier. Try that with a DATA folder that you can throw away, since the history of deals can't be erased.

    stet test     # runs the tests, and with --scripts also the built server
    stet prove    # proves the claims
    stet accept   # records the saved types, after they change

## What's proved
These limits apply to all of it:
- The proofs take Stet's store and sign-in on trust, and say nothing of a request that ends in an internal error (a panic).
- They're about the server, unless they name the page. What the page shows and sends is only tested.
- Which spellings count as one town, one shipper's name or one person's is only tested. So are which states are real, and which day it is today.
- Where a request is said to be accepted, it still has to pass the checks in the next section. That those let a fair one through is only tested.

**Of every change to the data,** including any kind that's added later (src/rules.stet). Each of these is also checked as a change is saved.
- A trip is never sold again while it's sold, and no load is sold onto two trips. This goes by the trips as they were entered, so one that's entered for both truck "12" and truck "012" can be sold twice.
- A sold trip matches its load, by the first rule in NOTES.md, whatever is done to the pairs, the miles or a town's name.
- Only a dispatcher releases a sold trip. Until then, the trip and its load keep their towns, day and trailer, and neither they nor the shipper can be removed. The miles can still be changed, and a manager can respell the towns.
- A sold trip keeps its shipper, whose name can only be respelled until all of its trips are released.
- Only a dispatcher changes a sold trip's truck, and its deal then stays as it was.
- Only a dispatcher or a manager changes a trip, or the pairs of nearby towns.
- Only a shipper's salesperson or a manager changes the shipper, its loads or its deals' terms, logs its calls, or asks for a release.
- A sale records who made it and when, and neither is changed afterward.
- The history gets one line for each sale, change of terms, change of a sold trip's truck and release. So does each request for a release, and each time one is turned down or taken back. A change to a deal's miles or to the spelling of its shipper's name doesn't count as a change of terms.
- Each new line is true: it has the right account, time, routes, day, trailer and shipper, and says what happened, with the terms, the reason or the trucks. The proof would allow one false line, which is a repeat of a request for a release that's still waiting.
- No line is ever edited or removed. But a line shows the name that its account has now, which a manager can change.
- Only a manager changes a person's name, and never to one that another account has. But someone who creates an account, or is added by the settings, may start with any name.
- A logged call is never edited, and is only removed along with its shipper.
- No town is saved in two spellings, in trips, loads or pairs.

Data from an earlier release is checked at the first start, for sales that match, loads sold once and towns in one spelling. Its sellers and its history aren't checked.

**Of the prospect list** (src/prospects.stet):
- Anyone with a role gets it. It has each shipper once, apart from those that are marked as having said no, and those that have a deal and no unsold load. That the right calls set and clear that mark is only tested.
- Each of a row's trips is open, is there once, and matches a different unsold load of that shipper. The row's miles are what those loads would remove, leaving out any that the trucks would still run empty.
- No other way of putting that shipper's unsold loads on open trips would remove more miles.
- The most miles come first. Equal miles share a place, a row's place is one more than the number of rows with more miles, and a row with no miles has no place.

The second and third of those are checked on every call. The search that places the loads (src/auction.stet) isn't proved, but the check of its answer is, so a wrong answer would give an error and never a wrong list. That the search always passes is only tested. So are the totals and the rest of each row, such as its rivals and losses.

**Of selling and releasing** (src/sales.stet and src/deals.stet):
- A sale is accepted exactly when all of these hold:
  - The seller is the shipper's salesperson or a manager.
  - The trip is open, and the load is unsold and matches it.
  - The trip's towns, day, trailer and miles, the load's towns and the miles removed are still as the seller saw them.
  - If it's a trial, its last day hasn't passed.
- A sale saves the load and the terms that were asked for, and changes no other sale.
- A release is accepted exactly when a dispatcher asks, and the deal has the same load, time of sale, terms and request for a release as they saw. It ends that sale and no other.

**Of what can be signed** (src/trips.stet and src/board.stet):
- Whenever an open trip's screen is answered, it gets each prospect's unsold loads that match the trip, though one may stand for several with the same towns. Just that shipper's salesperson and the managers are told that they may sign them. Their order is only tested, and so is that none is there twice, or there without matching.
- The search for a load's best open trip finds one if any matches, and the load would remove no more miles from any other. That a spare load's Sign leads there is only tested.

**Of correcting a town** (src/corrections.stet and src/renaming.stet):
- A correction is accepted exactly when all of these hold:
  - A manager asks, and the spelling that they picked is in use.
  - The name that they typed is that very spelling, or is a town with a real state.
  - If it's a different town, no trip or load runs between the two, and no sold trip or sold load has the one that they picked.
- A refusal changes nothing, and nor does typing the very same spelling.
- If the spelling changes, every trip, load and pair that had the picked town has the typed one, and none has the old spelling. That it's spelled as it was typed, once tidied, is only tested, and so is that a better spelling of the same town takes effect at all.
- When two towns become one, a pair between them goes. Where both were paired with a third town, the typed town's pair stays.
- Nothing else changes. No deal moves to another town, or gains or loses a mile.
- The counts of the trips, loads and pairs that have a town are right.

**Of the calls for today** (src/due_calls.stet):
- A salesperson's or a manager's list has the due calls of their own shippers. A manager's also has those whose salesperson can't sign in, or no longer has either role. No list has any others, and the longest overdue comes first.
- So each due call is on the list of someone who may log it: its salesperson, or else every manager.

It's only tested that a manager is always left, and that each call is shown with the right salesperson.

**Of logging a call** (src/phone_calls.stet):
- No shipper's call that's planned for later than today is dropped or moved, unless it's this shipper's and the request says that the writer typed a day or cleared it. That the form only says so when they did is only tested.
- Once a call is logged, a typed day is the next call. Without one, there's none if the day was cleared, or if the planned call was due.

**Of invitations and roles** (src/people.stet):
- After an invitation, just one account has that name.
- Someone who is waiting only gets a role if no other account has their name.
- The app sets a role in no other way, apart from adding a manager from the settings.

**Of who can read what** (src/privacy.stet and src/access.stet):
- Someone with no role can't read the trips, shippers, loads, towns, calls, deals or history. They're refused in the same words whatever is saved, and their count of waiting deals is 0. The proof lists those queries by hand, so it doesn't cover a new one until that's added.
- Asking for a shipper's calls gives only that shipper's, and only to its salesperson or a manager. Anyone else gets the same reply whatever the notes say. Just one function can open the notes, but that no other reply gives one away is only tested.

**Of the page** (site/src/app.stet): its own code never blanks a screen over reading past the end of a list, a division by zero, or a value that doesn't fit its type. That doesn't cover Stet's parts, such as the tables and dialogs.

## What's checked as each change is saved, but not proved
- A truck isn't given a second trip on a weekday, or a shipper another's name.
- A new town has a name and a real state.
- A shipper's loads and calls go when it does.

## What's only tested
- Which spellings are of one town, one truck, one shipper or one person.
- Rivals, losses, totals, the preview of what a sale would cost its rivals, which load a trip's screen offers first, that every screen settles a tie in the same way, and the places and miles on the screens of a shipper or a trip. src/market.tests compares these with the plain model in src/model.tests after each step of generated days. In those, four people add, change, remove, sell and release things, rename shippers, correct towns, and try what they may not.
- That the other mutations accept a fair request, and that a call is logged under whoever made it.
- That only a manager invites people, gives roles or sees their email addresses.
- That a pair which is already listed is refused, that a refusal over a deal names its shipper, and that a refused correction names the truck or the shipper.
- That an edit which would move a trip is dropped whole when a sale overtakes it.
- That a correction of miles adds no line to the history.
- Stages, which day it is, near misses, reading the history back, what a search finds, and all that the page shows.
- Two people acting at once, screens that are behind, lost replies, crashes and restarts.
- Size. With 1,000 trips, 2,000 shippers, 6,000 loads and 500 pairs, the list took under 0.3 seconds, both before and after a round of sales, and even when every load matched every trip. With 600 sales in one week that every rival had wanted, it took 0.5. slow/crowded_carriers.sh times the hardest shapes. It's worked out afresh for each request, and sent whole. So are the calls for today, which took 0.1 seconds with 20,000 due. Correcting a town that all of those trips and loads had took 0.05.

## Reading the code
Start with src/state.stet and src/rules.stet for the data, src/matching.stet and src/ranking.stet for the list (src/board.stet and src/auction.stet make it fast), and src/access.stet for who may do what. src/proofs/ has the lemmas behind the ranking and corrections, which you can skip. The other files in src/ export what the screens in site/src/ call, and share/ has what both sides use.

The page uses Stet's look, data table, combobox, dialogs, drafts, menus and toasts. The week's trips are cards under each day and not a table, since they're read as a schedule, and aren't sorted or dragged.

## Putting it online
Stet's pages are experimental.

A release won't start on data that has one town in two spellings, and changes nothing. Earlier ones could save "Dallas/Fort Worth, TX" beside "Dallas-Fort Worth, TX". If that has happened, the log names a row. Retype the town in the release that's still serving, and deploy again. A sold trip has to be released before its town can be retyped.

Earlier releases could also save a town in no real state, such as "Santa, FE", and one truck or shipper twice, as "12" and "#12". Those don't stop a start, so look over the Trips and Shippers screens and the suggested towns for them. A manager can correct such a town on the Nearby screen.

They also let people rename themselves, and share a name. Look over the People screen, which has each account's address, and rename anyone who isn't who they say.

Once the history has a change of truck, a release from before those were recorded won't start on the data. Changes of truck that such a release made aren't in the history.

Earlier data opens with no pairs of nearby towns. Once a pair has been saved, don't count on a release from before them starting on the data, and go back by a backup.

For a hosting service, run `stet release --verify --target x86_64-linux-gnu` and then `stet deploy docker`, which adds a Dockerfile and out/backup. Ship everything in out/, and give it these settings. `stet doc DEPLOY BACKUPS` has the rest.
- HOST=0.0.0.0 serves other machines, and PORT is 8080 by default. HOSTS lists the names that people call it by, separated by commas, such as notes.example.com or a router's nas.lan or nas.fritz.box. The server refuses any other, apart from an address or a local name such as localhost.
- STET_BEHIND_PROXY=https says that a proxy in front of it handles TLS. With no proxy, as on a local network, set it to `none`. Passwords and cookies then travel unencrypted.
- DATA is the folder that it saves in, which has to be on a disk that lasts. After the first start, set DATA_THERE=1, so that it won't start empty if that disk is missing. Back it up with `out/backup --from FOLDER --to NEW_FOLDER`, and never with cp.
- ADMIN_EMAIL and ADMIN_PASSWORD add a manager. Use an address that's yours, since its mail can reset the password. If no manager can sign in, a new address adds another. Each is called "Manager" until they're renamed.
- TZ is the office's time zone, such as America/Chicago. It decides when a call is due and when a trial is over. The default is the machine's, which is often UTC.
- SMTP is the mail relay's HOST:PORT, and SMTP_LOGIN is user:password@HOST if it needs a login. MAIL_FROM is the sender's address, and SITE_URL is where a mail's links lead.
