// One ride, from boarding to the search.
import ../../src/chat
import ../../src/rides
import ./chat_panel { ChatPanel }
import ./layout { Shell }
import ./lobby { Lobby }
import ./notice_board { NoticeBoard }
import ./route_sign { RouteSign }
import ./trip { Trip }

view RideScreen(code: Text) at "/rides/{code}" in Shell {
  live ride = await Server.rides.show(code)
  live messages = await Server.chat.messages(code)
  live progress = route_sign.describe(@ride.stage)
  var is_peeking = false
  var believed = Set<Text>()

  // On a phone, the form for a turn is a long way below the next stage's news.
  task show_news {
    restart on @progress

    Window.scroll_to("ride")
  }

  <title>"{@progress} · Bus {@ride.code}"</title>
  <main id="ride" class="ride">
    <RouteSign stage={@ride.stage}/>
    if @ride.stage == :boarding {
      <Lobby ride={@ride}/>
    } else {
      <Trip ride={@ride} is_peeking={edit @is_peeking} believed={edit @believed} key={@progress}/>
    }
    <ChatPanel code={@ride.code} messages={@messages}/>
  </main>
  <NoticeBoard stage={@ride.stage}/>
}
