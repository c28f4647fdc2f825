// A cycle-exact arbiter that divides one memory among video, sound, a copier and a processor.

pub module

import ./core/chart
import ./core/slots

pub type Slots = slots.Slots
pub type Chart = chart.Chart
pub type Unit = chart.Unit
