// Who may do what. A handler's first parameter is one of the callers here.
import json { Json }
import server/http
import server/saved_state { Tx }
import server/verbs

const driver_rank = 1

// Each role may do all that the ones before it may. The ranks are saved with the accounts.
pub table Role | rank: Int {
  applicant    | 0
  driver       | driver_rank
  dispatcher   | 2
  admin        | 3
}

pub Role is Json

pub type Driver = verbs.HasRole<Text, driver_rank>

// main.stet makes dispatchers the server's staff.
pub type Dispatcher = http.Staff<Text>

pub fn is_dispatcher(tx: Tx) -> Bool { tx.role >= Role.dispatcher.rank }

pub fn sees_who_has_loads(driver: Driver) -> Bool { driver.caller.role >= Role.dispatcher.rank }
