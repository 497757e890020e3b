// The chain that a driver has claimed.
import ./clock { Minute }
import ./offers { Offer, Wish }
import ./roads { Place }
import ./trips { Leg, Trip }

pub data Chain { trip: Trip, homeward: Leg, home: Place, home_by: Minute }

pub fn Chain.new(wish: Wish, take offer: Offer) -> Chain {
  Chain { trip: offer.trip, homeward: offer.homeward, home: wish.home, home_by: wish.home_by }
}

// The ids of the loads that are held for the driver.
pub fn Chain.held(self) -> List<Text> { @trip.hauls.map(haul => haul.load.id) }
