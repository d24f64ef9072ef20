// In the largest tower, every car has the same routine, and half or all of them come home at once.
// These are the slowest requests that we know of. README.md says how to run this.
import /test/largest_rush { try_routines }

fn main() {
  try_routines("routines-half-queuing", stored: 100)
  try_routines("routines-all-queuing", stored: 0)
}
