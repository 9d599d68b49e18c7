# Notes

## Open questions
This has the answer that the app gives today.

- **Should someone who already shares a name still be respelled, or invited again, under it?** Today both are refused, with the other account's address, since rule 8 says that neither leaves them with another account's name. So if a stranger joins as "Sue Park", a manager has to rename one of the two before Sue Park's invitation can be sent again. The alternative is to allow both whenever the name stays the same one.

## Rules that always hold
1. A load matches a trip only when it leaves from the same town, goes to the same town, on the same weekday, in the same type of trailer. A nearby town isn't close enough, so a load never fills part of a trip. A trip is only ever sold to a load that matches it.
2. Nobody sells a trip that's already sold, and no load is sold onto two trips.
3. Only a dispatcher can release a sold trip, whether it's on trial or under contract. A manager can't. Nobody gets around that by deleting the trip, the load or the shipper, or by changing where, when or in what they go. Only a dispatcher changes a sold trip's truck, even its spelling.
4. A shipper is ranked by the empty miles a week that its unsold loads would remove from trips that are still open. No trip or load counts twice for one shipper, and a sold trip counts for nobody.
5. Every sale, change of terms, change of a sold trip's truck and release is in the history, with who really did it, when, for which shipper, and on what terms or with which trucks. Nobody can edit the history, or add a line for something that didn't happen.
6. Each town is saved in one spelling, so a match isn't missed over capitals, accents or punctuation.
7. A logged call can't be edited, and goes only when its shipper is removed.
8. Only a manager changes a name, their own or anyone's. No invitation, renaming or role for a waiting person leaves them with another account's name. Waiting, invited and disabled accounts count.
9. Every due call is on the list of someone who can sign in and log it.
10. Each person sees and does only what their role allows:

| | Waiting | Salesperson | Dispatcher | Manager |
|-|-|-|-|-|
| See trips, shippers, loads, the ranking, deals and the history | no | yes | yes | yes |
| Add, edit and remove trips | no | no | yes | yes |
| Add a shipper | no | yes | no | yes |
| Change a shipper and its loads, log calls, sell, change terms, ask for a release | no | their own shippers | no | any shipper |
| Read the notes of calls | no | their own shippers | no | any shipper |
| Release a sold trip, turn down a request to, or change a sold trip's truck | no | no | yes | no |
| Hand a shipper to someone else, invite people, give roles, change names | no | no | no | yes |

## Other rules
- Anyone can create an account, and then waits until a manager gives them a role.
- Creating an account is never refused over a name, since that would tell strangers who works here. Nor is adding a manager by the server's settings. People who share a name keep it, and work as before, until a manager renames one.
- A manager who is refused over a name is told the address of the account that has it. Respelling someone's own name, and inviting the same address again, are fine.
- Everyone can see their own name, and who can change it. Every screen shows the name that an account has now, even in the history.
- Managers are trusted to give roles. One can't change their own, but could invite a second address of their own as a dispatcher.
- Towns are typed freely, and the forms only suggest those in use. So "N. Little Rock", "StLouis" or a misspelling is another town than the full name.
- A town is written with its two-letter state, as in "Memphis, TN", and is in the US or Canada. So a new town's has to be a real state, DC, Puerto Rico, or a Canadian province or territory. Capitals, accents, spaces and punctuation make no difference, and nor does the word St. for Saint, Ft. for Fort or Mt. for Mount. A town that's already in use keeps the spelling that it has.
- A trip or a load is one truckload, once a week. Ticking several weekdays adds one for each.
- A truck has one empty trip on a weekday. A second is refused, as the same one entered twice.
- A trial holds its trip just as a contract does. When its last day passes, it's flagged, and the trip stays sold until a dispatcher releases it.
- A shipper can't be given another's name, so two salespeople don't call the same one.
- Capitals, spaces and punctuation make no difference to a person's name, a shipper's name or a truck's number, except for a gap between digits. So "#12" is truck 12, but "012" and "Truck 12" aren't. Twin trips and shippers that an earlier release saved stay until someone removes one.
- A shipper whose latest answer was "not interested" is off the prospect list, and isn't anyone's rival, until a call goes better or it signs.
- An unsaved call stays on the device until it's saved or canceled, or its writer signs out. The other forms are short, and start afresh once they're dismissed.
- "Your calls for today" is one list, with the longest overdue first. A manager's also has each due call of a shipper whose salesperson is disabled, or is no longer a salesperson or a manager, and says whose shipper that is. Such a call stays until it's no longer due, the shipper is handed over, or its salesperson is back. The shipper doesn't change hands by itself.
- A shipper's logged calls pass with it to a new salesperson.
- A trial's last day and the day of the next call can't be in the past. "Today" is that of the server's time zone.
- Rivals each count the same open trip until one of them signs. Shippers with equal miles share a place, and one with no open match is at the bottom, with no place.
- A shipper whose loads all have trips leaves the prospect list, and comes back if one is released or it gets another load.
- For seven days after a sale, each rival's row says how many miles it lost, and to whom. A buyer is only named if its trip would add to that rival's miles. Losses go by today's loads, so a shipper that was added after the sale shows one too.
- A sold trip's screen says what each shipper would remove if it were released. Its buyer is only listed if it has another load for that trip.
- A rate is in whole dollars for each load, and everyone with a role can see it. A trip is 1 to 5,000 miles.
- A change of a sold trip's truck leaves its deal as it was, with any request for a release. Correcting its miles, or anything on an open trip, adds no line to the history.
- A manager's form doesn't offer a sold trip's truck. If they typed one before it was sold, their save is refused whole, with the reason. The form then drops the truck, so that saving again corrects just the miles.
