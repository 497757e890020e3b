// Who may do what. A handler's first parameter is one of the callers here.
import server/http
import server/saved_state { Tx }

// Each role may do all that the ones before it may. The ranks are saved with the accounts.
pub table Role | rank: Int {
  applicant    | 0
  driver       | 1
  dispatcher   | 2
  admin        | 3
}

// main.stet makes dispatchers the server's staff.
pub type Dispatcher = http.Staff<Text>

pub fn is_dispatcher(tx: Tx) -> Bool { tx.role >= Role.dispatcher.rank }
