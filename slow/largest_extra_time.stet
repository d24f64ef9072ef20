// The largest rushes, with the most extra time for every driver. README.md says how to run this.
import /test/largest_rush { try_rush }

fn main() {
  try_rush("extra-a-third-out", stored: 134, outside: 66, is_queuing: false, extra: 600)
  try_rush("extra-half-queuing", stored: 100, outside: 100, is_queuing: true, extra: 600)
}
