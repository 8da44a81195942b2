import server/scenarios
import ./account { joined, signed_in }
import ./main { play }

test "a new server has no homes, and only a steward may ask" with scenarios {
  play(() => {
    expect signed_in("admin").send(Server.homes.list()).is_empty()
    expect joined("ann").send(Server.homes.list()) fails e and e.kind is :forbidden
  })
}
