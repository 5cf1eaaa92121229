// What a seismologist chooses for an event, apart from its stations.
import ./locator { Setup }

pub type Name = Text where it.size <= 200
pub type Seconds = Decimal(3)
pub type Tolerance = Seconds where 0 < it <= 3600

pub data Settings { name: Name, setup: Setup, tolerance: Tolerance }
