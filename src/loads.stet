// Loads, and how they're kept on the board.
import server/store
import ./clock { Minute }
import ./roads { Place }

pub type Pay = Int where 1 <= it <= 100_000_000  // in cents
pub type DockMinutes = Int where 0 <= it <= 1_440

pub data Window { opens: Minute, closes: Minute } where opens <= closes

// What a dispatcher asks for. Loading has to begin in the pickup window, and unloading in any
// delivery window. A window includes both of its ends.
pub data Terms {
  origin: Place,
  destination: Place,
  pickup_opens: Minute,
  pickup_closes: Minute,
  loading_minutes: DockMinutes,
  unloading_minutes: DockMinutes,
  pay_cents: Pay,
  delivery: Window? = none,
} where pickup_opens <= pickup_closes

// How long after the delivery window's close this is, or 0 if it isn't.
pub fn Terms.minutes_late(self, time: Minute) -> Size {
  if @delivery is some(window) { max(time - window.closes, 0) } else { 0 }
}

pub data Load { id: Text, terms: Terms }

pub spec fn are_distinct(loads: [Load]) -> Bool {
  every j in 0..loads.size {
    every i in 0..j { loads[i].id != loads[j].id }
  }
}

// The board's order, which also breaks ties between offers.
pub fn Load.comes_before(self, other: Load) -> Bool {
  (closes, other_closes) = (@terms.pickup_closes, other.terms.pickup_closes)
  closes < other_closes or (closes == other_closes and @id < other.id)
}

pub spec fn are_in_order(loads: [Load]) -> Bool {
  loads.strictly_sorted((a, b) => a.comes_before(b))
}

pub fn check_order(loads: [Load]) {
  claim are_in_order(loads)

  for i in 1..loads.size {
    if not loads[i - 1].comes_before(loads[i]) { panic("the board's loads are out of order") }
  }
}

// The last two have the id of the driver.
pub type Status = open | held(Text) | picked_up(Text)

// A status without its driver.
pub type Stage = open | held | picked_up

pub table Status.stage(self) -> Stage {
  :open         => :open
  :held(_)      => :held
  :picked_up(_) => :picked_up
}

pub fn Status.driver(self) -> Text? {
  match self {
    :open => none
    :held(driver) | :picked_up(driver) => driver
  }
}

pub data Posting { terms: Terms, status: Status }

// What any driver may know of a posting.
pub data Listing { terms: Terms, stage: Stage }

// By the name of the stage, and then by when the pickup window closes.
pub data PostingIndexes { stage: store.Index<(Text, Minute)> }

pub PostingIndexes is store.Indexes<Text, Posting> {
  fn add_keys(edit self, _id: Text, posting: Posting) {
    @stage.add((posting.status.stage().name, posting.terms.pickup_closes))
  }
}

pub type Postings = store.Table<Text, Posting, store.InMemory, PostingIndexes>
