// What makes a purchase unsuitable at any amount. The tests that depend on the amount are limits.
import time { Date }
import ./bank { Knowledge }

pub type Mismatch =
  | lacks_knowledge(class: Text, needed: Knowledge, stated: Knowledge)
  | locked_past_horizon(free_on: Date, horizon: Date)
  | horizon_too_short(recommended_months: Int, months: Int)
