import server/scenarios { CommandResult, Peers, run_command, set_peer, write_file }
import ./field
import ./scenes { with_keeper }

with scenarios, Peers = field.valley()

test "status shows each link, and succeeds only if all are good" {
  with_keeper(() => {
    Peers.links["hill"].noise[5180] = -75
    expect run_command("status").exit_code == 0

    Peers.links["hill"].noise[5180] = -74
    Peers.arm_by_hand("school", 1h)
    expect run_command("status") == CommandResult {
      exit_code: 1,
      stdout: """
        hill: poor on 5180/20, 14 dB
        market: good on 5200/20, 30 dB
        school: changing on 5220/20, 30 dB
        clinic: good on 5180/20, 30 dB

        """,
    }
  })
}

test "status says which end doesn't answer, and why" {
  with_keeper(() => {
    Peers.links["market"].far.is_powered = false
    output = run_command("status").stdout
    expect output.contains("market: down on 5200/20 (far end: ")
    expect output.contains("clinic: unreachable (near end: ")

    set_peer("air", :status(401))
    expect run_command("status").stdout.contains("401")
  })
}

fn record(hour: Int, rest: Str) -> Text {
  `{"moves":[{"id":"a","from":{"mhz":5180,"width":20},"to":{"mhz":5200,"width":20},`
    + "\"snr_before\":5,\"began\":\"2027-01-01T{hour}:00:00Z\"{rest}}]}"
}

test "history lists every link's moves in order, and doesn't hide a damaged record" {
  with_keeper(() => {
    expect run_command("history") == CommandResult {}

    write_file("data/hill.moves.json", record(11, ""))
    write_file("data/market.moves.json", record(10, `,"makes_room_for":"hill","outcome":"kept"`))
    expect run_command("history").stdout.lines() == [
      "2027-01-01T10:00:00.000Z market 5180/20 > 5200/20 to make room for hill: kept",
      "2027-01-01T11:00:00.000Z hill 5180/20 > 5200/20 at 5 dB: not settled",
    ]

    write_file("data/hill.moves.json", "")
    refusal = run_command("history")
    expect refusal.exit_code == 1 and refusal.stderr.contains("the record of hill is damaged")
  })
}
