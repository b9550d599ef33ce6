// How near two clicks have to be, to be a pair.
import ./span { Picos }

pub type Width = Picos where it >= 0

// Two clicks may be a pair if B's time minus A's is the delay, give or take the width.
pub data Window { delay: Picos, width: Width }
