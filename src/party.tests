// The helpers that set up a ride and play it. A Party is a group of friends on one bus.
import calls { ExportCall }
import test_tabs { BrowserTab }
import server/scenarios { Reply, TestClient, anonymous, as_user }
import ../share/bus { Reading, Seat, seat }
import ./account
import ./bell
import ./boarding
import ./durian { Durian }
import ./rides { RideView }
import ./turns

pub fn joined(name: Str) -> TestClient {
  as_user(name).with_login(anonymous().post_call(Server.account.join(name, "a-password")))
}

pub data Party { code: Text, names: List<Text>, clients: List<TestClient> }

// They all join, the first hosts a ride, and the rest board it.
pub fn Party.new(names: [Str]) -> Party {
  clients = names.map(name => joined(name))
  code = clients[0].send(Server.boarding.host())
  for client in clients[1..] { _ = client.send(Server.boarding.board(code)) }
  Party { code, names: names.map(name => Text(name)), clients }
}

pub fn Party.client(self, name: Str) -> TestClient {
  @clients[@names.find_where(it => it == name) else panic("they aren't in the party")]
}

pub fn Party.host(self) -> TestClient { @clients[0] }
pub fn Party.view(self, name: Str) -> RideView { @client(name).send(Server.rides.show(@code)) }
pub fn Party.id(self, name: Str) -> Text { @view(name).me.id }

pub fn Party.allow_last_whiff(self) { @host().send(Server.boarding.set_last_whiff(@code, true)) }

pub fn Party.allow_accomplice(self) { @host().send(Server.boarding.set_accomplice(@code, true)) }

pub fn Party.add_regulars(self, count: Int) {
  for _ in 0..count { @host().send(Server.boarding.add_regular(@code)) }
}

pub fn Party.assign_seat(self, name: Str, label: Str) {
  id = @view(@names[0]).passengers.first_where(it => it.name == name)?.id else never
  @host().send(Server.boarding.assign_seat(@code, id, seat(label)))
}

pub fn Party.depart(self) { @host().send(Server.boarding.depart(@code)) }

// Starts the ride with the deal's lots fixed. The fruit starts under the smuggler's own seat,
// unless it's given one beside that. `then` has any lots that follow the deal's.
pub fn Party.depart_with(
  self,
  smuggler: Str,
  fruit: Str? = none,
  accomplice: Str? = none,
  then: [Int] = [],
) -> Reply {
  aboard = @view(@names[0]).passengers
  place = aboard.find_where(it => it.name == smuggler) else never
  (carrier, others) = (aboard[place], aboard.filter(it => it.name != smuggler))
  start = fruit.map(label => seat(label)) else carrier.seat
  partner = accomplice.map(name => others.find_where(it => it.name == name) else never)

  Random.below.answer_next(place)
  Random.below.answer_next((carrier.seat.neighbors() + [carrier.seat]).find(start) else never)
  if partner is some(lot) { Random.below.answer_next(lot) }
  for lot in then { Random.below.answer_next(lot) }
  reply = @host().post_call(Server.boarding.depart(@code))

  if not carrier.is_regular {
    accomplice_id = partner.map(it => others[it].id)
    expect @view(smuggler).secrets.durian
      == Durian { smuggler_id: carrier.id, trail: [start], accomplice_id }
  }

  reply
}

// The same people board a new ride.
pub fn Party.on_another_bus(self) -> Party {
  code = @host().send(Server.boarding.host())
  for client in @clients[1..] { _ = client.send(Server.boarding.board(code)) }
  Party { ..self, code }
}

// Returns a line such as "Ann 1A" for each passenger.
pub fn Party.seating(self) -> List<Text> {
  @view(@names[0]).passengers.map(it => "{it.name} {it.seat.label()}")
}

// ## Playing

pub fn Party.smuggler(self) -> Text {
  @names.first_where(name => @view(name).secrets.durian?.smuggler_id == @id(name))
    else panic("nobody has it")
}

pub fn Party.innocents(self) -> List<Text> {
  smuggler = @smuggler()
  @names.filter(name => name != smuggler)
}

pub fn Party.trail(self) -> List<Seat> { @view(@smuggler()).secrets.durian?.trail else [] }

// Their turn at this stop. `slide_to` and `cover` are only sent if they're the smuggler, who
// otherwise slides the fruit toward the front left.
pub fn Party.turn(
  self,
  name: Str,
  announced: Reading = 0,
  move_to: Str? = none,
  slide_to: Str? = none,
  cover: Str? = none,
) -> ExportCall<()> {
  seen = @view(name)
  next_seat = move_to.map(label => seat(label)) else seen.me.seat
  durian = seen.secrets.durian
  slide = durian.map(it => slide_to.map(label => seat(label)) else it.seat().neighbors()[0])
  named = if durian is none { none } else { cover.map(label => seat(label)) }
  Server.turns.take_turn(@code, seen.me.turns.size, announced, next_seat, slide, named)
}

pub fn Party.take_turn(
  self,
  name: Str,
  announced: Reading = 0,
  move_to: Str? = none,
  slide_to: Str? = none,
  cover: Str? = none,
) {
  @client(name).send(@turn(name, announced, move_to, slide_to, cover))
}

// Everyone stays put and announces 0, for this many stops.
pub fn Party.pass_stops(self, count: Int) {
  for _ in 0..count {
    for name in @names { @take_turn(name) }
  }
}

pub fn Party.tell(self, name: Str, announced: Reading) {
  @client(name).send(Server.turns.tell_last_whiff(@code, announced))
}

pub fn Party.vote(self, name: Str, choice: Seat, suspect: Str? = none) {
  @client(name).send(Server.turns.vote(@code, choice, suspect.map(it => @id(it))))
}

pub fn Party.ring_bell(self, name: Str) { @client(name).send(Server.bell.ring(@code)) }
pub fn Party.drive_on(self, name: Str) { @client(name).send(Server.bell.drive_on(@code)) }

// They ring the bell, wait, and go on without whoever hasn't played.
pub fn Party.leave_stragglers(self, name: Str, after: Duration = 45s) {
  @ring_bell(name)
  scenarios.wait(after)
  @drive_on(name)
}

// Plays a whole ride, in which everyone votes for the fruit's seat or for a bare one.
pub fn Party.play_out(self, is_found: Bool) {
  @pass_stops(4)
  choice = @trail()[if is_found { 4 } else { 3 }]
  for name in @names { @vote(name, choice) }
}

// ## Through the page

pub fn Party.open(self, name: Str) -> BrowserTab { @client(name).open_tab("/rides/{@code}") }

// Opens their page, and turns their ticket over.
pub fn Party.peek(self, name: Str) -> BrowserTab {
  tab = @open(name)
  tab.click("Take a peek")
  tab
}

// ## Rides to start from

// Ann, Bo and Cy are at the first stop, in 1A, 5D and 1D.
pub fn on_the_road() -> Party {
  party = Party(["Ann", "Bo", "Cy"])
  party.depart()
  party
}

// Ann is in 1A, Bo in 5D and Cy in 1D. Cy has the fruit, which is under 1C.
pub fn cy_smuggles() -> Party {
  party = Party(["Ann", "Bo", "Cy"])
  _ = party.depart_with(smuggler: "Cy", fruit: "1C")
  party
}

// These people are on a ride with "one last whiff", and have passed this many stops.
pub fn after_stops(count: Int, names: [Str] = ["Ann", "Bo", "Cy"]) -> Party {
  party = Party(names)
  party.allow_last_whiff()
  party.depart()
  party.pass_stops(count)
  party
}

// ## The scripted ride, with both house rules on

const everyone: List<Text> = ["Ann", "Bo", "Cy", "Di", "Ed"]
const seats: List<Text> = ["2A", "4D", "1C", "5B", "3B"]
const trail: List<Text> = ["3C", "2C", "2B", "3B", "3C"]

fn stand_in(name: Str, replaced: Str) -> Text {
  if name == replaced { "Auntie Mei" } else { name }
}

// Everyone is in their seat, and a regular is in that of anyone who is `replaced`.
pub fn five_aboard(replaced: Str = "") -> Party {
  party = Party(everyone.filter(it => it != replaced).map(it => it[..]))
  party.add_regulars(5 - party.names.size)
  for i, name in everyone { party.assign_seat(stand_in(name, replaced), seats[i]) }
  party.allow_last_whiff()
  party.allow_accomplice()
  party
}

// Ed is the smuggler and Bo the accomplice, and the fruit is under 3C.
pub fn ed_and_bo(replaced: Str = "") -> Party {
  party = five_aboard(replaced)
  (ed, bo) = (stand_in("Ed", replaced), stand_in("Bo", replaced))
  _ = party.depart_with(smuggler: ed, fruit: "3C", accomplice: bo)
  party
}

// They stay put and tell the truth. Ed slides the fruit along the trail, and names any cover.
pub fn play_scripted_turn(party: Party, name: Str, cover: Str? = none) {
  seen = party.view(name)
  stop = seen.me.turns.size
  party.take_turn(name, seen.secrets.readings[stop], slide_to: trail[stop + 1], cover: cover)
}

pub fn play_scripted_stop(party: Party, cover: Str? = none) {
  for name in party.names { play_scripted_turn(party, name, cover) }
}

// ## The tests' own arithmetic

// Works out a reading from two seats' labels, with none of the app's code.
pub fn smell_between(one: Str, other: Str) -> Int {
  distance = (Int(one[0]) - other[0]).abs() + (Int(one[1]) - other[1]).abs()
  [4, 3, 2, 1, 0, 0, 0, 0][distance]
}

// How many times in 180 something happens, if its chance is a third. A fair lot falls outside these
// bounds less than once in 100,000 tries.
pub fn is_about_a_third(count: Int) -> Bool { 31 <= count <= 89 }
