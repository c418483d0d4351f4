// What the tests of several modules share.
import time { Date }

pub const tuesday = Date { year: 2027, month: 1, day: 12 }
