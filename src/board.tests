import test_tabs
import server/scenarios { anonymous }
import ./account { joined }
import ./main { play }

test "a new board is empty, and a visitor can't read it" with scenarios, test_tabs {
  play(() => {
    expect joined("ann").open_tab("/").is_visible("Nothing has been posted for you yet.")
    expect anonymous().send(Server.board.mine()) fails e and e.kind is :signed_out
  })
}
