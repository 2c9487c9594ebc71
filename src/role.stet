// The part that a replica plays in its present view.
import ./follower { Follower }
import ./handover { Handover }
import ./leader { Leader }

pub type Role = leading(Leader) | following(Follower) | changing(Handover)
