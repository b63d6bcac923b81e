// Chooses when customer reminders may go out. This is all that another project sees of the library.
pub module

import ./src/caps
import ./src/channel
import ./src/mistakes
import ./src/plan
import ./src/refusal
import ./src/region
import ./src/request
import ./src/schedule as batch

// Returns a plan for each customer, in the request's order.
pub fn schedule(request: Request) -> List<CustomerPlan> fails InvalidRequest {
  claim terminates
  claim never panics
  claim same as batch.schedule

  batch.schedule(request)
}

// What goes in.
pub type Request = request.Request
pub type Region = region.Region
pub type Hours = region.Hours
pub type ClockTime = region.ClockTime
pub type Weekday = region.Weekday
pub type Weekdays = region.Weekdays
pub type Holiday = region.Holiday
pub type Channel = channel.Channel
pub type Channels = channel.Channels
pub type Cap = caps.Cap
pub type Period = caps.Period
pub type Customer = request.Customer
pub type PlaceName = request.PlaceName
pub type PlaceNames = request.PlaceNames
pub type Contact = caps.Contact
pub type Message = plan.Message

// What comes out.
pub type CustomerPlan = batch.CustomerPlan
pub type Decision = plan.Decision
pub type Outcome = plan.Outcome
pub type Rule = refusal.Rule
pub type QuietPlace = refusal.QuietPlace
pub type ClosedDay = refusal.ClosedDay
pub type FullCap = refusal.FullCap
pub type InvalidRequest = mistakes.InvalidRequest
