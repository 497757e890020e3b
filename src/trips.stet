// A schedule: where a driver starts, and the legs that take them through some loads.
import ./clock { Minute }
import ./loads { Load }
import ./logbook { Log, Standing }
import ./roads { Miles, Place }

// Where a driver is, and when, and with what hours used.
pub data Position { place: Place, standing: Standing }

// One road, with the stops on it and at its ends.
pub data Leg { from: Place, to: Place, miles: Miles, log: Log }

pub fn Leg.end(self) -> Position {
  claim result.place == @to and result.standing == @log.end

  Position { place: @to, standing: @log.end }
}

// The empty drive to a load with any wait there, and then the loading, the driving, any wait at the
// other dock, and the unloading.
pub data Haul { load: Load, approach: Leg, carry: Leg }

pub fn Haul.loading_time(self) -> Minute { @carry.log.start.time }

pub data Trip { start: Position, hauls: List<Haul> = [] }

pub fn trips_from(starts: [Position]) -> List<Trip> { starts.map(start => Trip { start }) }

pub fn Trip.end(self) -> Position {
  claim result == if @hauls.size == 0 { @start } else { @hauls[@hauls.size - 1].carry.end() }

  @hauls.last()?.carry.end() else @start
}

pub fn Trip.loads(self) -> List<Load> { @hauls.map(haul => haul.load) }

pub fn Trip.ids(self) -> List<Text> { @hauls.map(haul => haul.load.id) }

pub fn Trip.step_count(self) -> Int {
  @hauls.sum(haul => haul.approach.log.steps.size + haul.carry.log.steps.size)
}

// Where the truck is empty once `count` loads have been hauled.
pub spec fn Trip.position_after(self, count: Int) -> Position {
  if 0 < count <= @hauls.size { @hauls[count - 1].carry.end() } else { @start }
}
