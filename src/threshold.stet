// The office sets the threshold for new tables. A published table keeps the one that it had.
import error
import json { Json }
import sql
import server/db { Tx }
import server/http
import server/verbs { Verbs }
import ./access { Bearer, Office, Reader, Thresholds }
import ./layout { Threshold }

pub fn add_routes(edit router: http.Router<Bearer>) {
  router.query("GET /threshold", show_threshold)
  router.change("PUT /threshold", set_threshold)
}

data Setting is Json { threshold: Threshold }

// Returns none until the office has set one.
pub fn current(edit tx: Tx, history: sql.Rows<Thresholds>) -> Threshold? {
  tx.one<Threshold>("select value from {history} order by id desc limit 1")
}

fn show_threshold(reader: Reader, edit tx: Tx) -> Setting {
  Setting { threshold: error.found(current(edit tx, reader.thresholds())) }
}

fn set_threshold(office: Office, edit tx: Tx, setting: Setting) {
  tx.execute(
    "insert into {office.thresholds()} (value, set_by) values ({setting.threshold}, {office.id})"
  )
}
