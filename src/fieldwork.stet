// Who may do what to a home. These rules take plain values, and the routes ask them. The database
// keeps the same rules by itself (database.stet).
import error
import json { Json }
import sql { Row }

pub type Status = unassigned | unvisited | visited | returned | struck_off
pub Status is Json
pub Status is Row

// An address, with the facts that the rules go by.
pub data Home {
  id: Int,
  district_id: Int,
  is_district_closed: Bool,
  line: Text,
  enumerator_id: Int?,
  is_enumerator_dismissed: Bool,
  status: Status,
  revision: Int?,  // of the return that counts
}

pub Home is Row

pub type Refusal =
  | district_closed
  | struck_off
  | not_your_address
  | already_visited
  | already_returned
  | not_latest
  | wrong_headcount

pub spec fn Home.is_being_counted(self) -> Bool {
  not @is_district_closed and @status is not :struck_off
}

pub fn Home.refusal_of_any_change(self) -> Refusal? {
  claim (result is none) == @is_being_counted()

  if @is_district_closed { return :district_closed }
  if @status is :struck_off { :struck_off } else { none }
}

pub fn Home.refusal_to_reassign(self) -> Refusal? {
  claim (result is none)
    == (@is_being_counted() and (@status is :unassigned | :unvisited or @is_enumerator_dismissed))

  if @refusal_of_any_change() is some(reason) { return reason }
  if @status is :visited | :returned and not @is_enumerator_dismissed {
    :already_visited
  } else {
    none
  }
}

pub fn Home.refusal_of_visit(self, visitor: Int) -> Refusal? {
  claim (result is none) == (@is_being_counted() and @enumerator_id == visitor)

  if @enumerator_id != visitor { :not_your_address } else { @refusal_of_any_change() }
}

// A correction names the revision that it replaces, so a late one can't undo a newer one.
pub data Submission { sender: Int, headcount: Int, people_listed: Int, replaces: Int? }

pub fn Home.refusal_of_return(self, sent: Submission) -> Refusal? {
  claim (result is none)
    == (@is_being_counted()
      and @enumerator_id == sent.sender
      and sent.headcount == sent.people_listed
      and sent.replaces == @revision)

  // Anyone else gets the same refusal whatever they send, so they can't probe the home's return.
  claim if @enumerator_id != sent.sender { result == :not_your_address }

  if @refusal_of_visit(sent.sender) is some(reason) { return reason }
  if sent.headcount != sent.people_listed { return :wrong_headcount }
  if sent.replaces == @revision { return none }
  if sent.replaces is none { :already_returned } else { :not_latest }
}

// Fails with the refusal's reply, if there is one.
pub fn Home.enforce(self, refusal: Refusal?) {
  claim succeeds == (refusal is none)

  reason = refusal else return
  fail match reason {
    :district_closed =>
      error.conflict("District {@district_id} is closed.", code: "district_closed")
    :struck_off => error.conflict("Address {@id} has been struck off.", code: "struck_off")
    :not_your_address => error.forbidden("Address {@id} isn't yours.", code: "not_your_address")
    :already_visited => error.conflict("Address {@id} has been visited.", code: "already_visited")
    :already_returned => error.conflict("Address {@id} has a return.", code: "already_returned")
    :not_latest => error.conflict("That isn't the latest revision.", code: "not_latest")
    :wrong_headcount =>
      error.new(422, "The headcount isn't the number of people listed.", code: "wrong_headcount")
  }
}
