// What the page tests share. Each opens raft 1, so that it can work out the same ride by itself.
import test_tabs { BrowserTab, open_tab }
import ./ride/plan { Plan }
import ./ride/ride { Ride }
import ./ride/riding { run }

// Four frames a second is the least at which the ride keeps up with the clock.
pub fn open_fair() -> BrowserTab {
  tab = open_tab("/?raft=1")
  tab.set_frame_rate(4)
  tab
}

pub fn start_ride(plan: Plan) -> BrowserTab {
  tab = open_fair()
  tab.click(plan.title)
  tab
}

// The ride that the page should be showing, if it has been left alone.
pub fn ride_after(plan: Plan, seconds: Int) -> Ride {
  var ride = Ride(plan, 1)
  run(edit ride, seconds)
  ride
}
