// The tournament that's being worked on, and all that follows from it.
import ./rules/example

pub var tournament = example.limfjord_cup()

pub live plan = @tournament.plan
pub live settings = @tournament.settings
pub live feeders = @plan.feeders()
