# Notes

## Open questions
SPEC.md is a short brief. These are the answers that the service gives until the owner chooses others.

- **Does the lift report what it has done?** No. The service takes it to follow the list of movements, by the clock. Only a driver's leaving is reported, so there's no way to record a breakdown.
- **What if the machine's clock jumps ahead?** The service believes it. Once a change is saved, the pickups up to then are missed, and even with the clock put right, nothing can be booked for before that time. The way back is a backup. The other choice is a route by which the attendant resets the tower's time.
- **May a late driver delay the others?** Only by being in the way. If their car has already left its shelf, the lift has to wait for them or put it back, and the promises behind it move later. Keeping time free for that at every pickup would fit fewer cars into the rush.
- **May next week's promise hold a low shelf through tomorrow's rush?** Yes, since no plan counts on tomorrow's driver leaving, and no car is raised. The other choice is to promise distant pickups from the shelves that their cars are on.
- **May pickups keep a car waiting to drive in?** Yes, without limit, and so may a driver at the entrance who keeps asking for a little longer. The other choice is to make a turn a promise, which fits fewer pickups in.
- **Does a shorter boarding time apply to the driver who's at the entrance?** Yes, so their pickup may be missed at once. The other choice is to refuse the change until they've gone.
- **What if a bug spoils the saved timetable?** The service carries on. It fetches the stored cars from where they are, as near to their promises as it can. Cars that were waiting to drive in lose their turn, and their pickups are shown as missed. The other choice is to stop until someone mends the data, and nobody would get their car.
- **Does a read have to be final?** No, since it saves nothing. If the machine's clock is set back, or a change is being saved as a second ends, a read may show a delay or a begun movement that the next one doesn't. What was saved is never undone.
- **May a resident learn when the lift is busy?** Yes. Their own promise or shelf can show that some other car is in the way, but not whose.
- **May there be more cars than shelves?** No. A car is registered only if the tower has room for it, so a driver who comes home is never turned away.
- **May a car that's out be booked, or a car be booked twice?** No. Nothing says when it would be back, or on which shelf, so no time could be promised.
- **Who may open an account?** Anyone who can reach the service. It can do nothing until the attendant registers a car to its name, so they should ask the resident for that name. There's no password reset, and no limit on accounts but 600 an hour from each address.

## Rules that must always hold
1. Someone else's booking or parking never changes the time that I was promised, or drops it. Nor does their canceling or being late while their car is on its shelf, their report of having left after a missed pickup, or a new car or shelf.
2. My car is at the entrance at the time that I'm promised, which is never before the time that I asked for.
3. My car is in exactly one place. When it's stored, it has a shelf to itself, and fits on it.
4. The lift is never asked for the impossible. It carries one car at a time, sets off from where it stopped, and is given time for every journey, even an empty one.
5. When I come home, there's a shelf for my car, even if I forgot to say that I'd left.
6. Only I and the attendant can see my car or book it, and only the attendant can change the tower.
7. No request leaves the tower without an attendant.

## Other rules
- A promise never moves earlier. It moves later only if its own driver is late, if another driver holds the lift or has their car put back, or if the attendant records a slower lift. Nobody is notified, so drivers have to look.
- The lift waits for a driver for the boarding time and 5 minutes more. Then the pickup is missed, the car goes back to its shelf, and the driver has to book again.
- A driver who reports being late gives up their time, and gets the first free one from their new time on. If their car is down already, it stays there only if they're due within 5 minutes and no other promise moves.
- Once a car is to be put back, booking it again doesn't keep it at the entrance. It goes up, and is fetched again.
- A booking may be up to 366 days ahead. A time in the last minute means now. Times are rounded up to whole seconds.
- A car is lowered in the 6 hours before its pickup, by a move that ends at least 10 minutes before any pickup is due. Once a promise depends on the move, it's made even if its period is no longer quiet.
- Earlier departures get the lower shelves, unless a promise needs them for cars that closely follow another. A car is never raised to free a shelf.
- No car is put on a shelf that's needed for a taller car that's out, or on one whose car has yet to be driven away.
- Cars that come home drive in by turns, in the gaps between pickups, and go to the highest shelf that they may use. Their time is an estimate, and not a promise. If a promise depends on the shelf that one would take, it waits while those cars are lowered, however far off their pickups are, until a shelf is free for it. Lowerings that no promise needs are then dropped until the next change.
- A movement that has begun is never changed, but a handover lasts until its driver leaves or gives up their time. Any other may be, at any change.
- A shelf that has a car can't be changed or removed. A change to the shelves, or a new car, is refused if it would break a promise or leave a car that's out without a shelf.
- To correct a car's place, height or resident, the attendant removes it and registers it again, which cancels its pickup. That's refused while it's on the lift or at the entrance.
- When a resident deletes their account, their car stays registered, and only the attendant can book it.
- Ten minutes after logging in, deleting an account takes its password. That's checked before whether it's the last attendant's.
- A tower has at most 200 shelves, from the level of the entrance to 200 m above it. The lift starts at the entrance, and can't be slower empty than loaded.
