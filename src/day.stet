// The plan for one day.
import server/store
import ./service { Service }

pub type Day { pub readonly service: Service }

pub Day is store.Row
Day is Equal

pub fn Day.new(service: Service) -> Day { Day { service } }
