// What everyone on a bus knows about each of the others. The page is sent these whole, so a secret
// never belongs here.
import ./bus { Seat }

pub data Passenger { key id: Text, name: Text, seat: Seat }
