# Notes

## Open questions
There are none.

## Rules that must always hold
1. Someone else's booking, extra time or parking never changes the time that I was promised, or drops it. Nor does their canceling or being late while their car is on its shelf, their report of having left after a missed pickup, or a new car or shelf.
2. My car is at the entrance at the time that I'm promised, which is never before the time that I asked for.
3. My car is in exactly one place. When it's stored, it has a shelf to itself, and fits on it.
4. The lift is never asked for the impossible. It carries one car at a time, sets off from where it stopped, and is given time for every journey, even an empty one.
5. When I come home, there's a shelf for my car, even if I forgot to say that I'd left.
6. Only I and the attendant can see my car, book it, or set its routine or its extra time, and only the attendant can change the tower or correct a car.
7. No request leaves the tower without an attendant.
8. My routine books only times that I gave it, never on a date that I've skipped, and never in place of a booking that I made by hand.
9. Setting or removing a neighbour's routine never changes or drops my promise. Nor does any booking that it makes, or that replaces one.
10. If I forget to say that I've left, my routine never keeps me from coming home.
11. Every handover that's planned for my car allows the boarding time and all of my extra time.
12. A lowering always takes a car down.
13. A late driver delays me only by being in the way, and never for a lowering or a neighbour's parking that could wait.
14. Correcting my car's record never lets another car be sent to the shelf that it's on.

## Other rules
- The lift reports nothing, and is taken to follow the list of movements by the clock. There's no way to record a breakdown.
- A promise never moves earlier, but a new booking may be earlier than the routine pickup that it replaces, and a routine pickup than the booking that was just canceled. A promise moves later only if its own driver is late, if another driver holds the lift or has their car put back, or if the attendant records a slower lift or corrects a car's height or shelf. Nobody is notified, so drivers have to look.
- The lift waits for a driver for the boarding time, their extra time and 5 minutes more. Then the pickup is missed, the car goes back to its shelf, and the driver has to book again.
- A shorter boarding time applies to the driver who's at the entrance, so their pickup may be missed at once.
- A car's extra time is from 0 to 600 s, and is only for driving out. It applies at once to a pickup that's booked, which keeps its times. Setting it never makes a routine book, or clears a missed pickup.
- Extra time can't be set while the car is at the entrance or on the lift, even to be lowered or parked.
- More extra time gets `promise_at_risk` if the planner can't then keep every promise, since the neighbour's promise wins. To keep them it may lower other cars, and have a car wait longer to drive in. Asking for less can drop a lowering, so time that's given up may not be had back.
- If a late driver's car has left its shelf, the lift waits for them or puts it back, and no time is kept free for that.
- When the lift is behind, lowering and parking give way to pickups. They may be put off or given another shelf, and a lowering may be dropped. A waiting car still drives in before its own pickup, out of turn if need be.
- If a late driver leaves too little time for what two promises need, the earlier pickup has it, even if the later one then slips by more.
- A driver who reports being late gives up their time, and gets the first free one from their new time on. If their car is down already, it stays there only if they're due within 5 minutes and no other promise moves.
- Once a car is to be put back, booking it again doesn't keep it at the entrance. It goes up, and is fetched again.
- A car that's away can't be booked, and a car has one booking at a time.
- A booking may be up to 366 days ahead. A time in the last minute means now. Times are rounded up to whole seconds.
- A routine books its first time that's from 30 minutes to 366 days away and not on a skipped date. It does so only when it's set, when the car asks to park and when a pickup is canceled, and only if the car isn't away and has no pickup or missed pickup. If it has no such time then, it waits for the next of those requests.
- Canceling a routine pickup, or reporting late for it, skips its date. Nothing else does, and a new routine replaces those dates with its own.
- A booking by hand replaces a routine pickup on the same date or a later one. A new routine replaces its pickup unless it still gives that time and has no earlier one to book, and removing it cancels the pickup. None of these can once the fetch has begun.
- A pickup's date is that of its wanted time in Japan, even if it's promised after midnight. Its fetch has begun once the lift is loading the car for it, and not while the lift goes up empty or lowers the car.
- A missed pickup pauses the routine until the driver asks to park or books by hand.
- A car is lowered in the 6 hours before its pickup, by a move that ends at least 10 minutes before any pickup is due. Once a promise depends on the move, it's made even if its period is no longer quiet, unless the lift is behind and has no time for it.
- Earlier departures get the lower shelves, unless a promise needs them for cars that closely follow another. A car is never raised to free a shelf, so a change to the shelves that would need that is refused. If an older version saved such a move, it's kept for as long as a promise depends on it.
- A distant promise that needs a low shelf holds it, even through tomorrow's rush.
- No car is put on a shelf that's needed for a taller car that's out, or on one whose car has yet to be driven away.
- Cars that come home drive in by turns, in the gaps between pickups, and go to the highest shelf that they may use. Their time is an estimate, and not a promise. If a promise depends on the shelf that one would take, it waits while those cars are lowered, however far off their pickups are, until a shelf is free for it. Lowerings that no promise needs are then dropped until the next change.
- Pickups may keep a car waiting to drive in without limit, and so may a driver at the entrance who keeps asking for a little longer.
- A movement that has begun is never changed, but a handover lasts until its driver leaves or gives up their time. Any other may be, at any change.
- A read saves nothing, so it isn't final. If the clock is set back, or a change is being saved as a second ends, a read may show a delay or a begun movement that the next one doesn't. What was saved is never undone.
- A clock that jumps ahead is believed. Once a change to the tower is saved, its time never goes back, and no route resets it.
- If a bug spoils the saved timetable, the service replaces it and carries on. It fetches the stored cars from where they are, as near to their promises as it can. Cars that were waiting to drive in lose their turn, and their pickups are shown as missed, even after they've parked, unless they have a routine.
- A car is registered only if the tower has room for it, so there are never more cars than shelves.
- A shelf that has a car can't be changed or removed. A change to the shelves, or a new car, is refused if it would break a promise or leave a car that's out without a shelf.
- Removing a car always means that it has gone. It's refused while the car is on the lift or at the entrance, and so is any correction, even of the resident alone.
- A correction moves a promise only if the car has another height or is on another shelf. Recording it as away moves none. Promises that have moved stay moved, even if the correction is undone.
- After a slower lift or a correction, the plan that's taken is the one that delays the promises least in all.
- A resident's own promise or shelf, or a refusal of extra time, can show that some other car is in the way, but not whose.
- Anyone who can reach the service may open an account. It can do nothing until the attendant registers a car to its name, so they should ask the resident for that name. There's no password reset, and no limit on accounts but 600 an hour from each address.
- When a resident deletes their account, their car stays registered, and only the attendant can book it until they give it another resident.
- Ten minutes after logging in, deleting an account takes its password. That's checked before whether it's the last attendant's.
- A tower has at most 200 shelves, from the level of the entrance to 200 m above it. The lift starts at the entrance, and can't be slower empty than loaded.
