import server/scenarios { anonymous }
import ./account { joined }
import ./main { play }

with scenarios

test "each ride has its own code, and a visitor can't host one" {
  play(() => {
    ann = joined("Ann")
    (first, second) = (ann.send(Server.boarding.host()), ann.send(Server.boarding.host()))
    expect first.size == 6 and first != second
    expect anonymous().send(Server.boarding.host()) fails e and e.kind is :signed_out
  })
}
