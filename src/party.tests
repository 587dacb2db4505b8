// A group of friends on one bus, for scenes to play with.
import test_tabs { BrowserTab, css }
import server/scenarios { TestClient }
import ./account { joined }
import ./boarding
import ./rides { RideView }

pub data Party { code: Text, names: List<Text>, clients: List<TestClient> }

// They all join, the first hosts a ride, and the rest board it.
pub fn Party.new(names: [Str]) -> Party {
  clients = names.map(name => joined(name))
  code = clients[0].send(Server.boarding.host())
  for client in clients[1..] { _ = client.send(Server.boarding.board(code)) }
  Party { code, names: names.map(name => Text(name)), clients }
}

pub fn Party.client(self, name: Str) -> TestClient {
  @clients[@names.find_where(it => it == name) else panic("they aren't in the party")]
}

pub fn Party.host(self) -> TestClient { @clients[0] }
pub fn Party.view(self, name: Str) -> RideView { @client(name).send(Server.rides.show(@code)) }
pub fn Party.id(self, name: Str) -> Text { @view(name).me.id }

pub fn Party.depart(self) { @host().send(Server.boarding.depart(@code)) }

// Returns a line such as "Ann 1A" for each passenger.
pub fn Party.seating(self) -> List<Text> {
  @view(@names[0]).passengers.map(it => "{it.name} {it.seat.label()}")
}

pub fn Party.open(self, name: Str) -> BrowserTab { @client(name).open_tab("/rides/{@code}") }

// The target for a seat on the diagram, whoever is in it.
pub fn seat_button(label: Str) -> Text { css(".seat", text: label) }
