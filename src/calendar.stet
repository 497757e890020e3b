// The best that the rest of a chain could do within its loads' windows. An outlook leaves windows
// out, so it's far too bright where most of a trip is spent waiting for them. This leaves out the
// roads between loads instead, and takes each load to be delivered as soon as it ever could be.
import ./clock { Minute }
import ./network { Town }
import ./offers { Wish, max_loads }
import ./outlook { Prices }

// `minutes_away` is the least that a trip takes if it ends with this load. It's none if that
// couldn't be home in time.
pub data Slot { closes: Minute, delivered: Minute, pay_cents: Int, minutes_away: Int? }

// Returns a slot for each job, with those that close last first.
pub fn slots(towns: [Town], wish: Wish) -> List<Slot> {
  var all = List<Slot>()
  for town in towns {
    for job in town.jobs {
      delivered = job.opens.plus(job.takes)
      var minutes_away: Int? = none
      if towns[job.to].way_home is some(takes) {
        home_at = delivered.plus(takes).soonest()
        if home_at <= wish.home_by { minutes_away = home_at - wish.start.standing.time }
      }

      all.push(Slot {
        closes: job.closes,
        delivered: delivered.soonest(),
        pay_cents: job.pay_cents,
        minutes_away,
      })
    }
  }

  all.sort_by_int(slot => -slot.closes)
  all
}

// No way home whose first load closes this late, or later, scores more than this.
type Ceiling { closes: Minute, score: i128 }

// `ceilings[more - 1]` is for ways home with just that many loads. Down each list, the times fall
// and the scores rise.
pub type Calendar { prices: Prices, ceilings: List<List<Ceiling>> }

pub fn Calendar.new(slots: [Slot], prices: Prices) -> Calendar {
  var calendar = Calendar { prices, ceilings: [] }
  for more in 0..max_loads - 1 {
    var ceilings = List<Ceiling>()
    for slot in slots {
      score = if more == 0 {
        prices.score_of(slot.pay_cents, slot.minutes_away else continue)
      } else {
        calendar.highest(slot.pay_cents, slot.delivered, more) else continue
      }

      if ceilings.last() is some(later) and later.score >= score { continue }
      ceilings.push(Ceiling { closes: slot.closes, score })
    }

    calendar.ceilings.push(ceilings)
  }

  calendar
}

// The highest score of a whole chain that has earned this much by `time`, and has `more` loads to
// go. It's none if no such chain is home in time.
pub fn Calendar.highest(self, pay_cents: Int, time: Minute, more: Size) -> i128? {
  require more > 0

  ceilings = @ceilings[more - 1][..]
  best = try ceilings[..ceilings.partition_point(ceiling => ceiling.closes >= time)].last()
  @prices.score_of(pay_cents, 0) + best.score
}
