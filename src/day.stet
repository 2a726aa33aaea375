// One car's test day.
import server/store
import ./brief { Brief }
import ./supplies { Supplies }

pub type Day { pub readonly brief: Brief, pub readonly supplies: Supplies }
pub Day is store.Row

pub fn Day.new(take brief: Brief, supplies: Supplies) -> Day { Day { brief, supplies } }
