// One game, as everyone on its bus sees it. Nothing in here is a secret from any of them.

pub data Ride { host_id: Text, opened_at: Moment }
