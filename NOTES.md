# Notes

## Open questions
There are none.

## Rules that always hold
1. A load matches a trip only when its weekday and trailer are the trip's, it starts in the trip's starting town or one paired with that, and it ends in the trip's end town or one paired with that. It removes the trip's miles, less those of the pair at each end, and doesn't match if that leaves none. A load that starts in the trip's end town, or ends in its starting town, never matches. A sold trip matches its load for as long as it's sold, whatever anyone does to the pairs or the miles.
2. Nobody sells a trip that's already sold, and no load is sold onto two trips. A trip carries one load.
3. Only a dispatcher can release a sold trip, whether it's on trial or under contract. A manager can't. Nobody gets around that by deleting the trip, the load or the shipper, or by changing where, when or in what they go, even by correcting a town. A better spelling of the same town moves nothing, and is allowed. Only a dispatcher changes a sold trip's truck, even its spelling. A sold trip never passes to another shipper's name unless a dispatcher releases it.
4. A shipper is ranked by the most empty miles a week that its unsold loads could remove together from trips that are still open. It's never credited with a mile that the truck would still run empty. No trip or load counts twice for one shipper, and a sold trip counts for nobody.
5. Every sale, change of terms, change of a sold trip's truck and release is in the history, with who really did it, when, for which shipper, and on what terms or with which trucks. Where the load's towns aren't the trip's, the line has both routes. Nobody can edit the history, or add a line for something that didn't happen.
6. Each town is saved in one spelling, in trips, loads and pairs alike, so a match isn't missed over capitals, accents or punctuation.
7. A logged call can't be edited, and goes only when its shipper is removed.
8. Only a manager changes a name, their own or anyone's. No invitation, renaming or role for a waiting person leaves them with another account's name. Waiting, invited and disabled accounts count.
9. Every due call is on the list of someone who can sign in and log it. A call that's planned for later than today is never dropped or moved by logging a call, unless its writer changes that field.
10. A town's correction is made whole or not at all. After one that changes its spelling, no trip, load or pair has the old one. After a refusal, nothing has changed.
11. A screen can sign a prospect's unsold load onto any open trip that it matches.
12. Each person sees and does only what their role allows:

| | Waiting | Salesperson | Dispatcher | Manager |
|-|-|-|-|-|
| See trips, shippers, loads, nearby towns, the ranking, deals and the history | no | yes | yes | yes |
| Add, edit and remove trips | no | no | yes | yes |
| Add, correct and remove pairs of nearby towns | no | no | yes | yes |
| Add a shipper | no | yes | no | yes |
| Change a shipper and its loads, log calls, sell, change terms, ask for a release or take the request back | no | their own shippers | no | any shipper |
| Read the notes of calls | no | their own shippers | no | any shipper |
| Release a sold trip, turn down a request to, or change a sold trip's truck | no | no | yes | no |
| Correct a town's name | no | no | no | yes |
| Hand a shipper to someone else, invite people, give roles, change names | no | no | no | yes |

## Other rules
- Anyone can create an account, and then waits until a manager gives them a role.
- Creating an account is never refused over a name, since that would tell strangers who works here. Nor is adding a manager by the server's settings. People who share a name keep it, and work as before, until a manager renames one.
- A manager who is refused over a name is told the address of the account that has it. Respelling someone's own name, and inviting the same address again, are fine, except that people who share a name are neither respelled nor invited again until one is renamed.
- Everyone can see their own name, and who can change it. Every screen shows the name that an account has now, even in the history.
- Managers are trusted to give roles. One can't change their own, but could invite a second address of their own as a dispatcher.
- Towns are typed freely, and the forms only suggest those in use. So "N. Little Rock", "StLouis" or a misspelling is another town than the full name.
- A town is written with its two-letter state, as in "Memphis, TN", and is in the US or Canada. So a new town's has to be a real state, DC, Puerto Rico, or a Canadian province or territory. Capitals, accents, spaces and punctuation make no difference, and nor does the word St. for Saint, Ft. for Fort or Mt. for Mount. A town that's already in use keeps the spelling that it has, until a manager corrects it.
- On the Nearby screen, a manager picks a town that's in use, is told how many trips, loads and pairs have it, and types its right name. That's checked and tidied like a new town's, and every one of them gets it, whoever's shipper a load is. It may be just a better spelling. The very same spelling is accepted, and changes nothing.
- If the right name is another town that's in use, however typed, the two become one, in that other town's spelling. A pair between the two goes. Where both were paired with a third town, the other town's pair stays, with its miles. If a trip or a load runs between the two, the correction is refused, naming the truck or the shipper.
- A town that a sold trip or a sold load has can only be respelled, until a dispatcher releases that trip. Any other name is refused, naming the shipper, even if it only mends a typo such as "Tusla".
- A correction is refused if the spelling that was picked is no longer in use, even if it has only been respelled. It isn't refused because the counts have changed, and covers whatever has the town when it's confirmed.
- A corrected town's old name is no longer suggested, and isn't remembered, so typing it later is like typing any other town. A correction adds no line to the history, whose lines keep the spellings that they had.
- A pair of nearby towns has the road miles between them, a whole number from 1 to 150. It works both ways, and pairs don't chain. A town paired with itself is refused, and so is a pair that's already listed, in either order.
- A pair's towns needn't be in use yet, and count as in use while it's listed. They're shown in alphabetical order. Only its miles can be edited, so a pair with a wrong town is removed and added again, unless a manager corrects that town everywhere.
- A pair that a deal relies on can't be removed until that trip is released. A pair's miles and a sold trip's can be corrected, which adds no line to the history, but not so that a deal would remove none. Both refusals name a shipper whose deal is in the way.
- A trip or a load is one truckload, once a week. Ticking several weekdays adds one for each. A load that's entered twice is two truckloads, so it isn't refused, and each can be sold onto a trip.
- A truck has one empty trip on a weekday. A second is refused, as the same one entered twice.
- A trial holds its trip just as a contract does. When its last day passes, it's flagged, and the trip stays sold until a dispatcher releases it.
- A manager may take back any request for a release, and a salesperson one for their own shipper, whoever made it. The history has the same words for that as for a dispatcher's turning it down.
- A shipper can't be given another's name, so two salespeople don't call the same one.
- While a shipper has any deal, its name can only be respelled, in capitals, spaces and punctuation. Any other name is refused, even from a manager, saying that a dispatcher must first release its trips, and none of that edit is saved. Its contact and phone can still change. A name that an earlier release saved stays.
- Capitals, spaces and punctuation make no difference to a person's name, a shipper's name or a truck's number, except for a gap between digits. So "#12" is truck 12, but "012" and "Truck 12" aren't. Twin trips and shippers that an earlier release saved stay until someone removes one.
- A shipper whose latest answer was "not interested" is off the prospect list, and isn't anyone's rival, until a call goes better or it signs.
- "Call again on" shows the planned day if that's later than today, and is otherwise blank. It follows the plan until the writer changes it, and the form says that blank means no next call. A day that they type, or clear, replaces the plan, even if they type back the day that it began with. If they leave it alone, the plan as it stands at saving decides, whatever the call's outcome: a day later than today stays, and a call that's due is done.
- An unsaved call stays on the device until it's saved or canceled, or its writer signs out. The other forms are short, and start afresh once they're dismissed.
- "Your calls for today" is one list, with the longest overdue first. A manager's also has each due call of a shipper whose salesperson is disabled, or is no longer a salesperson or a manager, and says whose shipper that is. Such a call stays until it's no longer due, the shipper is handed over, or its salesperson is back. The shipper doesn't change hands by itself.
- A shipper's logged calls pass with it to a new salesperson.
- A trial's last day and the day of the next call can't be in the past. "Today" is that of the server's time zone.
- Where several ways of placing a shipper's loads tie, every screen shows the same one.
- An open trip's screen offers a seller each of their shipper's unsold loads that match it, with its towns and the miles that it removes. The first is the one that the ranking put on that trip, or else the one that would remove the most from it. The rest follow, most miles first, and loads with the same towns are offered once. Anyone else, and a sold trip's screen, shows just the first, and only if its towns aren't the trip's.
- On a shipper's screen, each unsold load that matches an open trip has a Sign. It's for the trip that the ranking put the load on, or else for one from which it would remove the most. A shipper that has said no isn't on any trip's screen, and is signed from its own.
- "Filled so far" is the miles that the deals remove, by today's pairs and miles. What sold trips still run empty counts in "Empty miles a week", and in each day's empty miles on the Trips screen.
- Where a load's towns aren't its trip's, the signing screen, the trip's screen and the Deals screen show both routes, the miles removed and the miles still empty.
- A sale is refused if the load's towns, or the miles that it removes, have changed since the seller looked.
- Rivals each count the same open trip until one of them signs. Shippers with equal miles share a place, and one with no open match is at the bottom, with no place.
- A shipper whose loads all have trips leaves the prospect list, and comes back if one is released or it gets another load.
- For seven days after a sale, each rival's row says how many miles it lost, and to whom. A buyer is only named if its trip would add to that rival's miles. Losses go by today's loads and pairs, so a shipper that was added after the sale shows one too.
- A sold trip's screen says what each shipper would remove if it were released. Its buyer is only listed if it has another load for that trip.
- A search of the prospects goes only by name, miles, stage, salesperson, and the towns, weekday and trailer of the trips that they would fill. A search of the deals goes by shipper, status, the trip's and the load's towns, weekday, trailer, miles, rate and seller.
- A rate is in whole dollars for each load, and everyone with a role can see it. A trip is 1 to 5,000 miles.
- A rate "a mile" is over the trip's whole miles, even if the load removes fewer, since the carrier pays for the empty ones too.
- A change of a sold trip's truck leaves its deal as it was, with any request for a release. Correcting its miles, or anything on an open trip, adds no line to the history.
- A manager's form doesn't offer a sold trip's truck. If they typed one before it was sold, and left its towns, day and trailer alone, their save is refused whole, with the reason. The form then drops the truck, so that saving again corrects just the miles.
- If an edit has changed a trip's towns, day or trailer when the trip is sold, none of it is saved, not even its miles or its truck. The form says so, and goes back to the trip as it's saved, whether it hears of the sale before Save is pressed or after. It then stays open until something new is saved or it's dismissed. A town that's half typed counts as changed, and one that's only spelled another way doesn't.
