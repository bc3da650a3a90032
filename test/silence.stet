// Nobody answers, so 2,000 offers expire together on a list of 10,000. This prints the times and
// the saved sizes that README.md gives. rounds.stet has lockers of one kind with no miss limit.

import ../tests/shorthand { day }
import ./school { all_on_offer, expire_first_round, save_and_load }

fn main() {
  var in_rows = all_on_offer(rows: 200)
  save_and_load(edit in_rows)
  expire_first_round(edit in_rows, "200 rows")
  save_and_load(edit in_rows)

  var limited = all_on_offer(rows: 1)
  _ = limited.set_miss_limit(1, day(0))
  expire_first_round(edit limited, "one row, with a miss limit of 1")
  save_and_load(edit limited, size_limit: 3_000_000)
}
