# Reviews

The four bugs below have since been fixed. Of the points for the owner, a misplaced car can now be recorded where it is, a correction keeps the routine and the extra time, and a neighbour's promise wins over extra time. The others stay as they are.

## 8 January 2027, at e22da91

One bug was found. The examples are on Monday 11 January. The lift does 500 mm/s loaded and 1,000 empty, with 10 s to transfer and 60 s to board. Shelf n is at 2,000 × n mm, and takes any car.

### Bug: after a driver is late, a neighbour's parking is put ahead of a promised pickup

**Input.** The shelves are 1, 2, 3, 10 and 20. Ann's car is on shelf 2, Bob's is on 3, Cy's is on 10, and Dee's is away.

1. At 06:59, Ann books 07:00, Bob books 07:14, and Cy books 07:14. Cy is promised 07:15:16, with a lowering to shelf 1. After that, Ann sets 480 s of extra time.
2. At 07:00, Dee asks to park. She has no pickup.
3. At 07:11, two minutes overdue, Ann reports her car collected.

**The right answer.** Cy is still promised 07:15:16. His car can be lowered from 07:11:20 to 07:12:16, ahead of Bob's fetch at 07:13:38, and Dee can drive in after Cy has left. Without step 2, the program makes that lowering and keeps his time. NOTES.md's first rule is that someone else's parking never changes my promise. It also says that a late driver delays others only by being in the way, and that cars drive in "in the gaps between pickups", at a time that's no promise.

**What it did.** Cy is promised **07:19:00**, and Dee's `park` is from 07:15:00 to 07:17:30, over the time that was his. Bob, who is ahead of him, isn't delayed at all. The later promise is saved, and survives a restart.

- Cy also gets 07:19:00 if Ann cancels at 07:11, or reports late for 08:00. Without Dee, he keeps his time in both. If Ann never comes, he gets 07:19:28 with Dee and 07:16:58 without.
- It doesn't take extra time. Add shelves 17 to 19 and three more cars that are away. Bob and Cy book 07:15, all four cars ask to park at 07:00, and Ann, with no extra time, collects at 07:04. Cy goes from 07:16:16 to 07:19:42. With nobody parking, he keeps his time. This was also seen on the real clock.

### For the owner to decide

README.md or NOTES.md allows each of these. Each was tried, and could hurt a user.

1. **A mistaken report sends a car to a full shelf.** Nine days after a missed pickup, "collected" was believed, and the next car to come home was sent to that shelf. Should the attendant confirm that it's empty first?
2. **A typo in the lift's speed can't be undone.** At 06:55, 5 mm/s in place of 500 moved promises of 07:00 and 08:00 to 09:09:10 and 09:23:44. Correcting it in the same second left them there. Correcting it a minute later also left a fetch of over two hours under way, which no route can end.
3. **A clock that jumps ahead stops the tower.** After one change with the year wrong, tomorrow's pickup was missed. With the clock put right and a restart, "as soon as possible" was promised for 2028.
4. **A driver can hold the lift for as long as nobody else books it.** One who reported late every 5 minutes kept a neighbour waiting to drive in for all of the two hours that were tried.
5. **A driver who leaves and then cancels, in place of reporting it, can't come home.** Parking gets 409 `not_away` and "collected" gets 404 `no_pickup`, so they need the attendant.
6. **A driver who's booked in a rush can't have extra time.** With a neighbour right behind, even 1 s got 409 `promise_at_risk`. This is NOTES.md's open question.
7. **Canceling a routine pickup twice skips two days,** as a double tap or a retry with no `idempotency-key` would.
8. **A shorter boarding time can start a put-back with no warning.** At 07:05:40, going from 60 s to 30 s sent up the car that had been promised for 07:00, while its driver still had 20 s.

### What else was tried, and held

All of it was over HTTP, against the built program, mostly with its clock set from outside.

- 334,000 random events in 668 towers of 6 to 30 shelves, with a kill and a restart every 167. After each accepted one, a separate model checked the listed journeys, shelves, heights, handovers and promises. These runs turned up the bug.
- The edges of extra time, the last second that the lift waits, times and offsets, routines and skipped dates, malformed JSON, and names in Japanese or in another case.
- A neighbour's car, a neighbour's idempotency key, and taking the name of a deleted account.
- 60 callers at once, booking 30 cars and setting their extra time, and then a kill. Each car was booked once, and every accepted change survived.
- A second server on the same data, which is refused. A data file that's cut short loses its last changes and the log says so. An emptied one is refused.
- Eight towers of 200 shelves, in which no driver came. The slowest request took 0.21 s.

## 8 January 2027, at 04124ff

This review looked where the one above didn't: at the attendant's corrections, several late drivers in a row, upgrades and backups. Three bugs were found, of which the first is serious. The code hasn't changed, so the bug above is still open too. The day, the lift and the shelves are as above, unless an example says otherwise.

### Bug 1: correcting a car's record sends a neighbour's car onto its shelf

**Input.** The shelves are 1 and 3. Ann's car 7 is on shelf 1. Bob's car 8 is on shelf 3, and is booked for 07:00. Ann has forgotten her password and opened a new account, so the attendant corrects her car's resident as NOTES.md says to:

1. At 06:00:00, `DELETE /cars/7`.
2. At 06:00:30, `POST /cars` for car 7, with the new resident and `"shelf":1`.

**The right answer.** Car 7 is recorded on shelf 1, which it never left, and no other car is sent there. NOTES.md's third rule is that a stored car has a shelf to itself. These two requests are the only way to correct a car's height or resident, nothing warns against them, and everything that the attendant said was true.

**What it did.** Step 1 gave 204, and planned **a `lower` of Bob's car onto shelf 1**, from 06:00:06 to 06:00:34. Step 2 gave 409 `shelf_taken`, as it does after a gap of just 7 s. The lift is then carrying one car into another, which no route can stop, and Ann's car can't be recorded where it is. That survives a restart, and was also seen on the real clock.

That takes no other request, only a car on a higher shelf that's due within 6 hours. At other times, a neighbour's request between the two steps does the same harm:

- The shelves are 1 and 20, and Ann's car is on 20. Bob comes home and asks to park. His `park` to shelf 20 begins at once, and a second later step 2 gets `shelf_taken`.
- On Sunday at 20:00, Ann's car is on shelf 1, Bob's is on 2 and Cy's is on 20. Bob and Cy book 07:00. Step 2 gets 409 `promise_at_risk`, and Cy's car is still to be lowered onto shelf 1 at 01:01:16.

### Bug 2: after late drivers, a promise is delayed by a lowering that nobody needs

**Input.** The shelves are 1 to 7, 10, 15, 20 and 30. Cars 5, 6, 7, 10, 15, 20 and 30 are each on the shelf with their number. Nobody asks to park.

1. At 06:59, cars 5, 6 and 7 book 07:00, cars 10 and 30 book 07:21, car 15 books 07:25, and car 20 books 07:30, in that order. Car 15 is promised 07:25:00.
2. Cars 5, 6 and 7 are collected late, at 07:04:18, 07:10:46 and 07:16:08.

**The right answer.** Car 15 is still promised 07:25:00. The lift is free at 07:23:16, and could have it down from shelf 15 by 07:24:56. NOTES.md says that a lowering ends at least 10 minutes before any pickup is due, unless a promise depends on it, and none depends on this one.

**What it did.** Car 15 is promised **07:25:16**, so that it can first be lowered to shelf 3 from 07:23:46 to 07:24:54. It's fetched from there in the same second. This was rare: one of 10,600 random mornings with late drivers lost a promise that leaving out a lowering would have kept.

### Bug 3: correcting a vacant shelf can have a car raised to free another

**Input.** Shelf 1 takes 1,550 mm, and shelves 2 and 20 take 2,000 mm. Ann's car of 1,500 mm is on shelf 2, and Bob's of 1,900 mm is on 20. On Sunday evening, Ann and then Bob book 07:00, so hers is to be lowered to shelf 1, and his to 2. The attendant then corrects shelf 1's `elevation_mm` to 60,000.

**The right answer.** NOTES.md says that "a car is never raised to free a shelf", and that a change to the shelves is refused if it would break a promise. So it's 409 `promise_at_risk`, or else that rule needs an exception.

**What it did.** It gave 200, and lists a `lower` of Ann's car **from 4,000 mm up to 60,000 mm**. Both promises are kept, so the harm is small.

### For the owner to decide

README.md or NOTES.md allows each of these. Each was tried, and could hurt a user.

1. **A misplaced car can't be recorded where it really is, if a promise needs that shelf.** Registering it got 409 `promise_at_risk`, and the lowering onto its shelf stayed in the list. A slower lift is accepted as a fact. Should a car that's on a shelf be too?
2. **A turn to drive in can move earlier, and begin without its driver.** Bob was told 07:11. A neighbour canceled at 06:59, and his `park` began in that second. At 07:11 his car was recorded as on its shelf, and he got 409 for both joining and leaving the queue.
3. **Correcting a car also loses its routine and its extra time.** Nobody is told, so a commuter finds out the next morning.
4. **Moving a routine by five minutes can cancel this morning's pickup.** At 06:40, changing 07:00 to 07:05 gave 200, and the next pickup was tomorrow's.
5. **A dismissed attendant can't be locked out.** After a new one was added, the old one could still log in and remove a car.
6. **Two bookings for December can hold the only low shelf from January on.** They moved the offer for tomorrow from 07:01:16 to 07:03:04, while that shelf stood empty.

### What else was tried, and held

All of it was over HTTP, against the built program, mostly with its clock set from outside.

- 1.1 million random requests in 2,753 towers of 3 to 12 shelves. They changed the lift, the shelves and the cars during a rush, and set the clock back, with odd lifts, level shelves and shelves at the entrance. None panicked, discarded a timetable, or refused a driver's fair request. No collection delayed a neighbour, and no routine failed to book. These runs turned up bug 3.
- In those runs, 11 bookings were offered a later time than a gap in the list allowed, which README.md says may happen. The four that were read had a lift of 50 mm/s.
- Upgrades from the builds at a194391, 5c12554, 4bc61d0 and ca88f39, each killed at five points from a night's lowering to after a missed pickup. The schedule, the cars and the sessions were all kept.
- README.md's way back from a clock that jumped, with the backup reached through a link, and its handover to a new attendant among 300 accounts. Do stop the service first, as it says. With the data folder swapped for a copy while it ran, a booking got 201 and was gone after a restart.
- Ten kills while 30 callers were booking, canceling and setting routines. Each then retried with its key, and every car was as its last reply had said.
- Misspelled, repeated and empty fields, a leap second, and the years 0 and 9999, which all got 400.
- 34 towers of 200 shelves, with up to 170 lowerings or 150 cars in the queue, and then two weeks in which no driver came. The slowest request took 0.13 s.
