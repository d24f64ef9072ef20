# Notes

## Open questions
SPEC.md is a short brief. These are the answers that the service gives until the owner chooses others.

- **Does the lift report what it has done?** No. The service takes it to follow the list of movements, by the clock. Only a driver's leaving is reported, so there's no way to record a breakdown.
- **May a late driver delay the others?** Only by being in the way. If their car has already left its shelf, the lift has to wait for them or put it back, and the promises behind it move later. Keeping time free for that at every pickup would fit fewer cars into the rush.
- **May there be more cars than shelves?** No. A car is registered only if the tower has room for it, so a driver who comes home is never turned away.
- **May a car that's out be booked, or a car be booked twice?** No. Nothing says when it would be back, or on which shelf, so no time could be promised.

## Rules that must always hold
1. Someone else's booking never changes the time that I was promised.
2. My car is at the entrance at the time that I'm promised, which is never before the time that I asked for.
3. My car is in exactly one place. When it's stored, it has a shelf to itself, and fits on it.
4. The lift is never asked for the impossible. It carries one car at a time, sets off from where it stopped, and is given time for every journey, even an empty one.
5. When I come home, there's a shelf for my car.
6. Only I and the attendant can see my car or book it, and only the attendant can change the tower.
