// The best that the rest of a chain could do, which lets a search skip the chains that can't rank.
// It leaves out windows and lets a load be hauled twice, so it's never too gloomy.
import ./least { Least }
import ./network { Town }
import ./offers { max_loads }

// Scores a stretch of a trip as its pay times `per_cent`, less its minutes times `per_minute`.
pub data Prices { per_cent: Int, per_minute: Int }

pub const time_alone = Prices { per_cent: 0, per_minute: 1 }

pub fn Prices.score_of(self, pay_cents: Int, minutes: Int) -> i128 {
  i128(pay_cents) * @per_cent - i128(minutes) * @per_minute
}

// A score for each of the two bounds on time.
type Scores { without_rests: i128, with_rests: i128 }

fn Scores.plus(self, other: Scores) -> Scores {
  Scores {
    without_rests: @without_rests + other.without_rests,
    with_rests: @with_rests + other.with_rests,
  }
}

fn Prices.score(self, pay_cents: Int, takes: Least) -> Scores {
  Scores {
    without_rests: @score_of(pay_cents, takes.without_rests),
    with_rests: @score_of(pay_cents, takes.with_rests),
  }
}

// `best[more][town]` is the highest score of any way home from that town with just that many more
// loads, or none if there's no such way. `best_with_job` has one of that town's loads before those.
pub type Outlook {
  pub readonly prices: Prices,
  best: List<List<Scores?>>,
  best_with_job: List<List<Scores?>>,
}

pub fn Outlook.new(towns: [Town], prices: Prices) -> Outlook {
  var best: List<List<Scores?>> = [
    towns.map(town => town.way_home.map(takes => prices.score(0, takes))),
  ]
  var best_with_job = List<List<Scores?>>()
  for more in 0..max_loads {
    with_job = towns.map(town => {
      var highest: Scores? = none
      for job in town.jobs {
        consider(edit highest, prices.score(job.pay_cents, job.takes), best[more][job.to])
      }

      highest
    })

    best_with_job.push(with_job)
    if best.size == max_loads { break }
    best.push(towns.map(town => {
      var highest: Scores? = none
      for link in town.links {
        consider(edit highest, prices.score(0, link.takes), with_job[link.to])
      }

      highest
    }))
  }

  Outlook { prices, best, best_with_job }
}

fn consider(edit highest: Scores?, first: Scores, rest: Scores?) {
  total = first.plus(rest else return)
  highest = if highest is some(other) {
    Scores {
      without_rests: max(other.without_rests, total.without_rests),
      with_rests: max(other.with_rests, total.with_rests),
    }
  } else {
    total
  }
}

// The highest score of a whole chain that has earned and taken this much by `town`, and has `more`
// loads to go.
pub fn Outlook.highest(self, pay_cents: Int, taken: Least, town: Size, more: Size) -> i128? {
  @total(pay_cents, taken, try @best[more][town])
}

// The same, if a load from `town` comes before those.
pub fn Outlook.highest_with_job(
  self,
  pay_cents: Int,
  taken: Least,
  town: Size,
  more: Size,
) -> i128? {
  @total(pay_cents, taken, try @best_with_job[more][town])
}

fn Outlook.total(self, pay_cents: Int, taken: Least, rest: Scores) -> i128 {
  whole = @prices.score(pay_cents, taken).plus(rest)
  min(whole.without_rests, whole.with_rests)
}

// The fewest minutes of driving and dock time from `town` to home, with `more` loads on the way.
pub fn Outlook.least_work(self, town: Size, more: Size) -> i128? {
  require @prices == time_alone

  @best[more][town].map(scores => -scores.without_rests)
}
