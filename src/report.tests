import server/scenarios { CommandResult, Peers, run_command, set_peer }
import ./field
import ./scenes { with_keeper }

with scenarios, Peers = field.valley()

test "status shows each link, and succeeds only if all are good" {
  with_keeper(() => {
    Peers.links["hill"].noise[5180] = -75
    expect run_command("status").exit_code == 0

    Peers.links["hill"].noise[5180] = -74
    Peers.arm_by_hand("school", 1h)
    expect run_command("status") == CommandResult {
      exit_code: 1,
      stdout: """
        hill: poor on 5180/20, 14 dB
        market: good on 5200/20, 30 dB
        school: changing on 5220/20, 30 dB
        clinic: good on 5180/20, 30 dB

        """,
    }
  })
}

test "status says which end doesn't answer, and why" {
  with_keeper(() => {
    Peers.links["market"].far.is_powered = false
    output = run_command("status").stdout
    expect output.contains("market: down on 5200/20 (far end: ")
    expect output.contains("clinic: unreachable (near end: ")

    set_peer("air", :status(401))
    expect run_command("status").stdout.contains("401")
  })
}
