# Freight for the Way Home

A trucking carrier's prospect list. Dispatchers enter the weekly trips on which trucks come home empty. Salespeople record shippers' regular loads, log their calls, and sign each load to a trial or a contract. A load can be from or to a town that's paired with its trip's on the Nearby screen, and then removes that many fewer miles. The app ranks shippers by the empty miles that they would remove, and when one signs, its rivals drop down the list on everyone's screen. On the Nearby screen, a manager can also correct a town's name in every trip, load and pair at once.

NOTES.md has the rules, who may do what, and what's still an open question.

## Starting it
It's written in Stet, and needs Node 22.15 or later.

    ADMIN_EMAIL=you@example.com ADMIN_PASSWORD=a-long-password stet run --watch

Open http://127.0.0.1:8081 and sign in with those, as the first manager. On the People screen, give yourself a name, and invite a dispatcher and some salespeople. `stet run` prints their mail instead of sending it.

Managers are trusted to give roles, and can demote or disable each other. One could invite a second address of their own as a dispatcher, and then do what only a dispatcher may. All that's said below is of accounts, and not of the people behind them.

While it has no trips or shippers, the first screen offers a manager a sample carrier. Try that with a DATA folder that you can throw away, since the history of deals can't be erased.

    stet test     # runs the tests, and with --scripts also the built server
    stet prove    # proves the claims
    stet accept   # records the saved types, after they change

## What's proved
The proofs take Stet's store and sign-in on trust, and say nothing of a call that panics.

**For every mutation,** including any that's added later (src/rules.stet). Each is also checked as a change is saved.
- A sold trip is never sold again while it's sold, and no load is sold onto two trips. That one truck's trip isn't entered twice is only checked at each save.
- A sold trip matches its load for as long as it's sold, whatever is done to the pairs, the miles or a town's name. That's by the first rule in NOTES.md, which the claims have as `removable` in src/matching.stet.
- Only a dispatcher releases a sold trip. Until then, its lane and its load can't be changed, except that a manager can give their towns another spelling, and neither they nor the shipper can be removed. Its miles can be changed, so long as the deal still removes some.
- Only a dispatcher changes a sold trip's truck, and its deal then stays as it was.
- Only a dispatcher or a manager changes a trip, or the pairs of nearby towns. Only a shipper's salesperson or a manager changes the shipper, its loads or its deals' terms, logs its calls, or asks for a release.
- A new sale has the person who made it, and the time. Neither is changed afterward.
- Each change to a deal, or to a sold trip's truck, adds one line to the history. Every new line has the true account, time, lane, load's route, shipper, kind of change, and terms, reason, or old and new truck. A line about a truck is only added when a sold trip's has changed. No line is ever edited or removed. The name that's shown is the one that the account has now, which a manager can change.
- Only a manager changes a name, and never to one that another account has. The exception is an account's first name for itself, as it's created or added by the settings, which may be anything.
- A logged call is never edited, and is only removed along with its shipper.
- No town gets a second spelling, in a trip, a load or a pair, where `towns.key` says which spellings are one town. That it says so rightly is only tested.

Rows that an earlier release saved are checked at the first start, for sales that match, loads sold once and towns in one spelling. Older sellers and lines of the history aren't checked.

**Of the prospect list that the server sends,** in terms of the saved rows (src/prospects.stet):
- Anyone with a role gets it. It has each shipper once, except that it leaves out those that have said no, and those that have a deal and no unsold load.
- A row's trips are open, and each matches a different unsold load of that shipper. No trip is there twice, and the row's miles are the sum of what those loads would remove. None is a mile that the truck would still run empty.
- No other way of putting that shipper's unsold loads on open trips would remove more miles.
- The most miles come first. A row's place is one more than the number of rows with more miles, and a row with no miles has no place.

The search that places the loads (src/auction.stet) isn't proved. Its answer is checked on every call, and the proof is that no answer passes unless it's a valid and a best one. If one failed, that request would get an error in place of a wrong list. That the search always passes is only tested.

The rest of each row, and the totals, are only tested.

**That the rules aren't kept by refusing everything** (src/sales.stet and src/deals.stet):
- A sale is accepted exactly when the trip is open, the load is unsold and matches, the trip's lane and miles, the load's towns and the miles removed are as the seller saw them, the seller works on its shipper, and a trial's last day hasn't passed. It saves that load and those terms, and changes no other sale. Which day it is today is only tested.
- A release is accepted exactly when a dispatcher asks, and the deal is as they saw it. It ends that sale and no other.

**Of correcting a town** (src/corrections.stet and src/renaming.stet), where `towns.key` again says which spellings are one town:
- It's accepted exactly when a manager asks, the spelling that they picked is in use, and the name is either that very spelling or a town with a real state. If it's another town, no trip or load may run between the two, and no sold trip or sold load may have the first. Which states are real is only tested.
- A refusal changes nothing, and nor does the very same spelling.
- If the spelling changes, every trip, load and pair that had the town has a spelling of the typed one, and none has the old spelling. A pair between the two goes, and where both were paired with a third town, the other town's pair stays. Nothing else that's saved changes. That a better spelling is saved as it was typed, once tidied, is only tested.
- No deal moves to another town, or gains or loses a mile.
- The server's counts of the trips, loads and pairs that have a town are right.

**Of the calls for today** (src/due_calls.stet), given the accounts and the date:
- A person's list has the due calls of their own shippers, if they're a salesperson or a manager. A manager's also has those whose salesperson can't sign in, or no longer has either role. Nobody's has another shipper, and the longest overdue comes first.
- So each due call is on the list of its salesperson, who can sign in, or else of every manager, and that person may work on the shipper. That a manager is always left is only tested, and so is whose shipper each is said to be.

**Of invitations and roles** (src/people.stet): after an invitation, just one account has that name. Someone who is waiting only gets a role if no other account has their name. No other code of the app's sets a role, apart from that which adds a manager from the settings.

**Of who can read what** (src/privacy.stet and src/access.stet):
- Someone with no role is refused by each query about trips, shippers, loads, towns, calls, deals and the history, in the same words whatever is saved. Their count of waiting deals is 0. The proof lists those queries by hand, so a new one is only tested until it's added.
- One function can open the notes of calls. It gives only the calls of the shipper that's asked about, and only to that shipper's salesperson or a manager. Anyone else who asks for them gets the same reply whatever they say. That no other reply depends on a note is only tested.

**Of the page** (site/src/app.stet): its own code never blanks a screen over an index, a division, or a value that doesn't fit its type.

## What's checked as each change is saved, but not proved
- A truck isn't given a second trip on a weekday, or a shipper another's name.
- A new town has a name and a real state.
- A shipper's loads and calls go when it does.

## What's only tested
- Which spellings are of one town, one truck, one shipper or one person.
- Rivals, losses, totals, the preview of what a sale would cost its rivals, which load a trip's screen offers, that every screen settles a tie in the same way, and the places and miles on the screens of a shipper or a trip. src/market.tests compares these with the plain model in src/model.tests after each step of generated days. In those, four people add, change, remove, sell and release things, correct towns, and try what they may not.
- That the other mutations accept a fair request, and that a call is logged under whoever made it.
- That only a manager invites people, gives roles or sees their email addresses.
- That a pair which is already listed is refused, that a refusal over a deal names its shipper, and that a refused correction names the truck or the shipper.
- That a correction of miles adds no line to the history.
- Stages, which day it is, near misses, reading the history back, and all that the page shows.
- Two people acting at once, screens that are behind, lost replies, crashes and restarts.
- Size. With 1,000 trips, 2,000 shippers, 6,000 loads and 500 pairs, the list took under 0.3 seconds, both before and after a round of sales, and even when every load matched every trip. With 600 sales in one week that every rival had wanted, it took 0.5. slow/crowded_carriers.sh times the hardest shapes. It's worked out afresh for each request, and sent whole. So are the calls for today, which took 0.1 seconds with 20,000 due. Correcting a town that all of those trips and loads had took 0.05.

## Reading the code
Start with src/state.stet and src/rules.stet for the data, src/matching.stet and src/ranking.stet for the list (src/board.stet and src/auction.stet make it fast), and src/access.stet for who may do what. src/proofs/ has the lemmas behind the ranking and corrections, which you can skip. The other files in src/ export what the screens in site/src/ call, and share/ has what both sides use.

The page uses Stet's look, data table, combobox, dialogs, drafts, menus and toasts. The week's trips are cards under each day and not a table, since they're read as a schedule, and aren't sorted or dragged.

## Putting it online
Stet's pages are experimental.

A release won't start on data that has one town in two spellings, and changes nothing. Earlier ones could save "Dallas/Fort Worth, TX" beside "Dallas-Fort Worth, TX". If that has happened, the log names a row. Retype the town in the release that's still serving, and deploy again. A sold trip has to be released before its town can be retyped.

Earlier releases could also save a town in no real state, such as "Santa, FE", and one truck or shipper twice, as "12" and "#12". Those don't stop a start, so look over the Trips and Shippers screens and the suggested towns for them. A manager can correct such a town on the Nearby screen.

They also let people rename themselves, and share a name. Look over the People screen, which has each account's address, and rename anyone who isn't who they say.

Once the history has a change of truck, a release from before those were recorded won't start on the data. Changes of truck that such a release made aren't in the history.

Earlier data opens with no pairs of nearby towns. Once a pair has been saved, don't count on a release from before them starting on the data, and go back by a backup.

For a hosting service, run `stet release --verify --target x86_64-linux-gnu` and then `stet deploy docker`, which adds a Dockerfile and out/backup. Ship everything in out/, and give it these settings. `stet doc DEPLOY BACKUPS` has the rest.
- HOST=0.0.0.0 serves other machines, and PORT is 8080 by default. HOSTS lists the names that people call it by, separated by commas, such as notes.example.com or a router's nas.lan or nas.fritz.box. The server refuses any other, apart from an address or a local name such as localhost.
- STET_BEHIND_PROXY=https says that a proxy in front of it handles TLS. With no proxy, as on a local network, set it to `none`. Passwords and cookies then travel unencrypted.
- DATA is the folder that it saves in, which has to be on a disk that lasts. After the first start, set DATA_THERE=1, so that it won't start empty if that disk is missing. Back it up with `out/backup --from FOLDER --to NEW_FOLDER`, and never with cp.
- ADMIN_EMAIL and ADMIN_PASSWORD add a manager. Use an address that's yours, since its mail can reset the password. If no manager can sign in, a new address adds another. Each is called "Manager" until they're renamed.
- TZ is the office's time zone, such as America/Chicago. It decides when a call is due and when a trial is over. The default is the machine's, which is often UTC.
- SMTP is the mail relay's HOST:PORT, and SMTP_LOGIN is user:password@HOST if it needs a login. MAIL_FROM is the sender's address, and SITE_URL is where a mail's links lead.
