// A ride once it has left. Its screen starts this over at each stage, which clears any choices.
import ../../src/durian { Secrets }
import ../../src/rides { RideView }
import ./bus_scene { BusScene }
import ./ticket { Ticket }

pub view Trip(ride: RideView, edit is_peeking: Bool) {
  live secrets = if @is_peeking { ride.secrets } else { Secrets {} }

  <Ticket ride={ride} is_peeking={edit @is_peeking}/>
  <BusScene ride={ride} secrets={@secrets}/>
}
