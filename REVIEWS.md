# Reviews

## 8 January 2027, at e22da91

One bug was found. The examples are on Monday 11 January. The lift does 500 mm/s loaded and 1,000 empty, with 10 s to transfer and 60 s to board. Shelf n is at 2,000 × n mm, and takes any car.

### Bug: after a driver is late, a neighbour's parking is put ahead of a promised pickup

**Input.** The shelves are 1, 2, 3, 10 and 20. Ann's car is on shelf 2, Bob's is on 3, Cy's is on 10, and Dee's is away.

1. At 06:59, Ann books 07:00, Bob books 07:14, and Cy books 07:14. Cy is promised 07:15:16, with a lowering to shelf 1. After that, Ann sets 480 s of extra time.
2. At 07:00, Dee asks to park. She has no pickup.
3. At 07:11, two minutes overdue, Ann reports her car collected.

**The right answer.** Cy is still promised 07:15:16. His car can be lowered from 07:11:20 to 07:12:16, ahead of Bob's fetch at 07:13:38, and Dee can drive in after Cy has left. Without step 2, the program makes that lowering and keeps his time. NOTES.md's first rule is that someone else's parking never changes my promise. It also says that a late driver delays others only by being in the way, and that cars drive in "in the gaps between pickups", at a time that's no promise.

**What it did.** Cy is promised **07:19:00**, and Dee's `park` is from 07:15:00 to 07:17:30, over the time that was his. Bob, who is ahead of him, isn't delayed at all. The later promise is saved, and survives a restart.

- Cy also gets 07:19:00 if Ann cancels at 07:11, or reports late for 08:00. Without Dee, he keeps his time in both. If Ann never comes, he gets 07:19:28 with Dee and 07:16:58 without.
- It doesn't take extra time. Add shelves 17 to 19 and three more cars that are away. Bob and Cy book 07:15, all four cars ask to park at 07:00, and Ann, with no extra time, collects at 07:04. Cy goes from 07:16:16 to 07:19:42. With nobody parking, he keeps his time. This was also seen on the real clock.

### For the owner to decide

README.md or NOTES.md allows each of these. Each was tried, and could hurt a user.

1. **A mistaken report sends a car to a full shelf.** Nine days after a missed pickup, "collected" was believed, and the next car to come home was sent to that shelf. Should the attendant confirm that it's empty first?
2. **A typo in the lift's speed can't be undone.** At 06:55, 5 mm/s in place of 500 moved promises of 07:00 and 08:00 to 09:09:10 and 09:23:44. Correcting it in the same second left them there. Correcting it a minute later also left a fetch of over two hours under way, which no route can end.
3. **A clock that jumps ahead stops the tower.** After one change with the year wrong, tomorrow's pickup was missed. With the clock put right and a restart, "as soon as possible" was promised for 2028.
4. **A driver can hold the lift for as long as nobody else books it.** One who reported late every 5 minutes kept a neighbour waiting to drive in for all of the two hours that were tried.
5. **A driver who leaves and then cancels, in place of reporting it, can't come home.** Parking gets 409 `not_away` and "collected" gets 404 `no_pickup`, so they need the attendant.
6. **A driver who's booked in a rush can't have extra time.** With a neighbour right behind, even 1 s got 409 `promise_at_risk`. This is NOTES.md's open question.
7. **Canceling a routine pickup twice skips two days,** as a double tap or a retry with no `idempotency-key` would.
8. **A shorter boarding time can start a put-back with no warning.** At 07:05:40, going from 60 s to 30 s sent up the car that had been promised for 07:00, while its driver still had 20 s.

### What else was tried, and held

All of it was over HTTP, against the built program, mostly with its clock set from outside.

- 334,000 random events in 668 towers of 6 to 30 shelves, with a kill and a restart every 167. After each accepted one, a separate model checked the listed journeys, shelves, heights, handovers and promises. These runs turned up the bug.
- The edges of extra time, the last second that the lift waits, times and offsets, routines and skipped dates, malformed JSON, and names in Japanese or in another case.
- A neighbour's car, a neighbour's idempotency key, and taking the name of a deleted account.
- 60 callers at once, booking 30 cars and setting their extra time, and then a kill. Each car was booked once, and every accepted change survived.
- A second server on the same data, which is refused. A data file that's cut short loses its last changes and the log says so. An emptied one is refused.
- Eight towers of 200 shelves, in which no driver came. The slowest request took 0.21 s.
