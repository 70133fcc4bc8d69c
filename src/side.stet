// The sides in a campaign. Players are given them in this order.
import json { Json }

pub type Side = red | blue | green | gold | purple | teal
pub Side is Json

pub type SideCount = Int where 2 <= it <= 6
