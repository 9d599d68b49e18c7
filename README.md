# Freight for the Way Home

A trucking carrier's prospect list. Dispatchers enter the weekly trips on which trucks come home empty. Salespeople record shippers' regular loads, log their calls, and sign each load to a trial or a contract. The app ranks shippers by the empty miles that they would remove, and when one signs, its rivals drop down the list on everyone's screen.

NOTES.md has the rules, who may do what, and the questions that the brief left open.

## Starting it
It's written in Stet, and needs Node 22.15 or later.

    ADMIN_EMAIL=you@example.com ADMIN_PASSWORD=a-long-password stet run --watch

Open http://127.0.0.1:8081 and sign in with those, as the first manager. Invite a dispatcher and some salespeople on the People screen. `stet run` prints their mail instead of sending it. Managers can demote or disable each other.

While it has no trips or shippers, the first screen offers a manager a sample carrier. Try that with a DATA folder that you can throw away, since the history of deals can't be erased.

    stet test     # runs the tests, and with --scripts also the built server
    stet prove    # proves the claims
    stet accept   # records the saved types, after they change

## What's proved
For every mutation, by src/rules.stet, which also checks each change as it's saved:
- A sold trip is never sold again while it's sold, and no load is sold onto two trips.
- A trip is only sold to a load with the same starting town, end town, weekday and trailer.
- Only a dispatcher releases a sold trip. Until then, its lane and its load can't be changed, and neither they nor the shipper can be removed.
- Only a dispatcher or a manager changes a trip. Only a shipper's salesperson or a manager changes the shipper, its loads, its calls or its deals' terms.
- Each change to a deal adds a line to the history, and no line is ever edited or removed.

For the functions that decide:
- The check before a sale objects only if the trip is sold, the load is sold, or they don't match.
- The trips and loads that are read for the ranking are all unsold.
- The pairing puts loads only on trips that match, uses none twice, leaves out no free match, and leaves no load that could move to a longer free trip.
- A shipper's miles are the sum of those of the trips that it's said to fill, each of which matches one of its loads. The ranking has every candidate once, with the most miles first.
- The one function that can open the notes of calls gives them only to the shipper's salesperson or a manager.

## What's only tested
- That two spellings of a town are saved as one, which matching depends on, and that a truck's trip can't be entered twice.
- That the ranking is given all the unsold trips and loads, and that its miles are the most possible. Generated cases compare it with a brute-force search, and the whole server with a plain model.
- That each line of the history says the right thing, and that someone with no role can read nothing.
- Places, rivals, losses, totals, stages, due dates, and all that the page shows.
- Two people selling at once, screens that are behind, lost replies, crashes and restarts.
- Size. With 400 trips, 1,000 shippers and 4,000 loads, the list took under 0.1 seconds. It's worked out afresh for each request, and sent whole.

## Reading the code
Start with src/state.stet and src/rules.stet for the data, src/matching.stet and src/ranking.stet for the list, and src/access.stet for who may do what. The other files in src/ export what the screens in site/src/ call, and share/ has what both sides use.

The page uses Stet's look, data table, combobox, dialogs, menus and toasts. The week's trips are cards under each day and not a table, since they're read as a schedule, and aren't sorted or dragged.

## Putting it online
Stet's pages are experimental.

For a hosting service, run `stet release --verify --target x86_64-linux-gnu` and then `stet deploy docker`, which adds a Dockerfile and out/backup. Ship everything in out/, and give it these settings. `stet doc DEPLOY BACKUPS` has the rest.
- HOST=0.0.0.0 serves other machines, and PORT is 8080 by default. HOSTS lists the names that people call it by, separated by commas, such as notes.example.com or a router's nas.lan or nas.fritz.box. The server refuses any other, apart from an address or a local name such as localhost.
- STET_BEHIND_PROXY=https says that a proxy in front of it handles TLS. With no proxy, as on a local network, set it to `none`. Passwords and cookies then travel unencrypted.
- DATA is the folder that it saves in, which has to be on a disk that lasts. After the first start, set DATA_THERE=1, so that it won't start empty if that disk is missing. Back it up with `out/backup --from FOLDER --to NEW_FOLDER`, and never with cp.
- ADMIN_EMAIL and ADMIN_PASSWORD add a manager. Use an address that's yours, since its mail can reset the password. If no manager can sign in, a new address adds another.
- TZ is the office's time zone, such as America/Chicago. It decides when a call is due and when a trial is over. The default is the machine's, which is often UTC.
- SMTP is the mail relay's HOST:PORT, and SMTP_LOGIN is user:password@HOST if it needs a login. MAIL_FROM is the sender's address, and SITE_URL is where a mail's links lead.
