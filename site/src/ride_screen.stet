// One ride, from boarding to the search.
import ../../src/chat
import ../../src/rides
import ./chat_panel { ChatPanel }
import ./layout { Shell }
import ./lobby { Lobby }
import ./route_sign { RouteSign }
import ./trip { Trip }

view RideScreen(code: Text) at "/rides/{code}" in Shell {
  live ride = await Server.rides.show(code)
  live messages = await Server.chat.messages(code)
  live progress = route_sign.describe(@ride.stage)
  var is_peeking = false
  var believed = Set<Text>()

  <title>"{@progress} · Bus {@ride.code}"</title>
  <main class="ride">
    <RouteSign stage={@ride.stage}/>
    if @ride.stage == :boarding {
      <Lobby ride={@ride}/>
    } else {
      <Trip ride={@ride} is_peeking={edit @is_peeking} believed={edit @believed} key={@progress}/>
    }
    <ChatPanel code={@ride.code} messages={@messages}/>
  </main>
}
