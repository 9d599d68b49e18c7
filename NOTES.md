# Notes

## Rules that always hold
1. **Matching.** A load matches a trip only when its weekday and trailer are the trip's, it starts in the trip's starting town or one paired with that, and it ends in the trip's end town or one paired with that. It removes the trip's miles, less those of the pair at each end, and doesn't match if that leaves none. A load that starts in the trip's end town, or ends in its starting town, never matches.
2. **One sale.** Nobody sells a trip that's already sold, and no load is sold onto two trips. A trip carries one load.
3. **A sold trip stays sold,** on trial or under contract, until a dispatcher releases it. Until then:
   - Nobody removes the trip, its load, its shipper or a pair that it relies on, or changes the trip's or the load's towns, day or trailer. A manager's correction can only respell those towns.
   - Its shipper's name can only be respelled, even by a manager.
   - It matches its load. Its miles and a pair's can be corrected, but not so that it would remove none.
   - Only a dispatcher changes its truck, even the spelling, and the deal and any request for a release stay with it.
4. **Ranking.** A shipper is ranked by the most empty miles a week that its unsold loads could remove together from trips that are still open. It's never credited with a mile that the truck would still run empty. No trip or load counts twice for one shipper, and a sold trip counts for nobody.
5. **Signing.** A screen can sign a prospect's unsold load onto any open trip that it matches.
6. **History.** Every sale, change of terms, change of a sold trip's truck and release is in the history, with who really did it, when, for which shipper, and on what terms or with which trucks. Where the load's towns aren't the trip's, the line has both routes. Nobody can edit the history, or add a line for something that didn't happen.
7. **Towns.** Each town is saved in one spelling, in trips, loads and pairs alike. A correction is made whole or not at all: after one that changes the spelling, nothing has the old one, and after a refusal, nothing has changed.
8. **Calls.** A logged call can't be edited, and goes only when its shipper is removed. Every due call is on the list of someone who can sign in and log it. Logging a call never drops or moves one that's planned for later than today, unless its writer changes that field.
9. **People's names.** Only a manager changes a name, their own or anyone's. No invitation, renaming or role for a waiting person leaves them with another account's name. Waiting, invited and disabled accounts count.
10. **Roles.** Each person sees and does only what their role allows:

| | Waiting | Salesperson | Dispatcher | Manager |
|-|-|-|-|-|
| See trips, shippers, loads, nearby towns, the ranking, deals, rates and the history | no | yes | yes | yes |
| Add, edit and remove trips | no | no | yes | yes |
| Add, correct and remove pairs of nearby towns | no | no | yes | yes |
| Add a shipper | no | yes | no | yes |
| Change a shipper and its loads, log calls, sell, change terms, ask for a release or take back anyone's request | no | their own shippers | no | any shipper |
| Read the notes of calls | no | their own shippers | no | any shipper |
| Release a sold trip, turn down a request to, or change a sold trip's truck | no | no | yes | no |
| Correct a town's name | no | no | no | yes |
| Hand a shipper to someone else, invite people, give roles, change names | no | no | no | yes |

## Other rules

### Accounts and names
- Anyone can create an account, and then waits until a manager gives them a role. A manager can't change their own role.
- Capitals, spaces and punctuation make no difference to a person's name, a shipper's name or a truck's number, except for a gap between digits. So "#12" is truck 12, and "ACME-66" respells "Acme 66", but "Acme 6-6" doesn't.
- A shipper can't be given another's name. Where rule 3 refuses a name, it says that a dispatcher must first release the shipper's trips, and none of that edit is saved. Its contact and phone can still change.
- Creating an account is never refused over a name, since that would tell strangers who works here. Nor is adding a manager by the server's settings. A manager can respell a person's name, or invite the same address again, unless that person shares a name, and then one of them has to be renamed first.
- A manager who is refused over a person's name is told the address of the account that has it.
- Everyone can see their own name, and who can change it. Every screen shows the name that an account has now, even in the history.

### Towns
- A town is typed freely, with its two-letter state, and the forms only suggest those in use. A new town's has to be a real state, DC, Puerto Rico, or a Canadian province or territory.
- Capitals, accents, spaces and punctuation make no difference to a town, and nor does the word St. for Saint, Ft. for Fort or Mt. for Mount. "N. Little Rock", "StLouis" or a misspelling is another town than the full name. A town that's in use keeps its spelling until a manager corrects it.
- To correct a town, a manager picks it on the Nearby screen, is told how many trips, loads and pairs have it, and types its right name. That's checked and tidied like a new town's, and goes to whatever has the town when it's confirmed, even if the counts have changed. The very same spelling is accepted, and changes nothing. The old name isn't remembered.
- If the right name is another town that's in use, however typed, the two become one, in that other town's spelling. A pair between the two goes. Where both were paired with a third town, the other town's pair stays, with its miles.
- A correction is refused if the spelling that was picked is no longer in use, even if it has only been respelled. It's refused if a trip or a load runs between the two towns, naming the truck or the shipper. Where rule 3 refuses it, even for a typo such as "Tusla", it names the shipper.

### Pairs of nearby towns
- A pair has the road miles between its towns, a whole number from 1 to 150. It works both ways, and pairs don't chain. A town paired with itself is refused, and so is a pair that's already listed, in either order.
- A pair's towns needn't be in use yet, and count as in use while it's listed. Only its miles can be edited.
- A pair's two towns are shown in order letter by letter, but a capital comes before any small letter, as in "DeSoto, TX and Denton, TX".
- Where rule 3 refuses a pair's removal, or a pair's or a trip's new miles, it names a shipper whose deal is in the way.

### Trips and loads
- A trip or a load is one truckload, once a week, and a trip is 1 to 5,000 miles. Ticking several weekdays adds one for each.
- A truck has one empty trip on a weekday, and a second is refused. A load that's entered twice is two truckloads, and each can be sold onto a trip.
- A manager's form doesn't offer a sold trip's truck. If a trip is sold while someone is editing it:
  - An edit that has changed its towns, day or trailer is dropped whole, with its miles and its truck. A town that's half typed counts as changed, and one that's only spelled another way doesn't. The form says so and goes back to the trip as it's saved, whether it hears of the sale before Save is pressed or after. It then stays open until something new is saved or it's dismissed.
  - Otherwise, a manager's save with a new truck is refused whole, with the reason. The form then drops the truck, so that saving again corrects just the miles.

### The prospect list
- Rivals each count the same open trip until one of them signs. Where several ways of placing a shipper's loads tie, every screen shows the same one.
- Shippers with equal miles share a place, and one with no open match is at the bottom, with no place.
- A shipper whose latest answer was "not interested" is off the list and every trip's screen, and isn't anyone's rival, until a call goes better or it's signed from its own screen. One whose loads all have trips is off the list until one is released or it gets another load.
- For seven days after a sale, each rival's row says how many miles it lost, and to whom. A buyer is only named if its trip would add to that rival's miles. Losses go by today's loads and pairs, so a shipper that was added after the sale shows one too.
- "Filled so far" is the miles that the deals remove, by today's pairs and miles. What sold trips still run empty counts in "Empty miles a week", and in each day's empty miles on the Trips screen.
- A search of the prospects goes only by name, miles, stage, salesperson, and the towns, weekday and trailer of the trips that they would fill.

### Selling and deals
- An open trip's screen offers a seller each of their shipper's unsold loads that match it, with its towns and the miles that it removes. The first is the one that the ranking put on that trip, or else the one that would remove the most from it. The rest follow, most miles first, and loads with the same towns are offered once. Anyone else, and a sold trip's screen, shows just the first, and only if its towns aren't the trip's.
- A sold trip's screen says what each shipper would remove if it were released. Its buyer is only listed if it has another load for that trip.
- On a shipper's screen, each unsold load that matches an open trip has a Sign. It's for the trip that the ranking put the load on, or else for one from which it would remove the most.
- Where a load's towns aren't its trip's, the signing screen, the trip's screen and the Deals screen show both routes, the miles removed and the miles still empty.
- A sale is refused if the load's towns, or the miles that it removes, have changed since the seller looked.
- A rate is in whole dollars for each load. A rate "a mile" is over the trip's whole miles, even if the load removes fewer, since the carrier pays for the empty ones too.
- A trial's last day can't be set in the past. Once that day has passed, the trial is flagged.
- The history has the same words for taking back a request for a release as for a dispatcher's turning it down. Correcting miles, a town or anything on an open trip adds no line, and old lines keep the spellings that they had.
- A search of the deals goes by shipper, status, the trip's and the load's towns, weekday, trailer, miles, rate and seller.

### Calls
- "Call again on" shows the planned day if that's later than today, and is otherwise blank. It follows the plan until the writer changes it, and the form says that blank means no next call. A day that they type, or clear, replaces the plan, even if they type back the day that it began with, and it can't be in the past. If they leave it alone, the plan as it stands at saving decides, whatever the call's outcome: a day later than today stays, and a call that's due is done.
- An unsaved call stays on the device until it's saved or canceled, or its writer signs out. The other forms are short, and start afresh once they're dismissed.
- "Your calls for today" is one list, with the longest overdue first. A manager's also has each due call of a shipper whose salesperson is disabled, or is no longer a salesperson or a manager, and says whose shipper that is. Such a call stays until it's no longer due, the shipper is handed over, or its salesperson is back.
- A shipper only changes hands when a manager hands it over, and its logged calls pass with it.
