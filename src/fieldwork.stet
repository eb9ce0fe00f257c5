// Who may do what to a home. These rules take plain values, and the routes ask them.
import json { Json }
import sql { Row }

pub type Status = unassigned | unvisited
pub Status is Json
pub Status is Row

// An address, with the facts that the rules go by.
pub data Home { id: Int, district_id: Int, line: Text, enumerator_id: Int?, status: Status }
pub Home is Row
