// One design review.
import ./words { Name }

pub data Review { failure: Name, started: Moment }
