// The running keeper, on the simulated radios.
import server/scenarios { Peers, run_command, start_command, wait }
import ./field
import ./scenes { with_keeper }

with scenarios, Peers = field.valley()

test "good links are polled and now and then scanned, and that's all" {
  with_keeper(policy: `{"scan_seconds":300}`, () => {
    keeper = start_command("run")
    wait(4m)
    expect Peers.scans.size == 8
    expect keeper.stderr().contains("link market: found on 5200/20")

    Peers.links["market"].far.is_powered = false
    wait(4m)
    expect Peers.scans[8..] == ["hill", "hill", "school", "school"]
    expect keeper.stderr().count("link market: down") == 1
    expect keeper.stderr().count("link clinic: unreachable") == 1
    expect Peers.events.is_empty()
  })
}

test "a second keeper is turned away" {
  with_keeper(() => {
    first = start_command("run")
    wait(1s)
    second = run_command("run")
    expect second.exit_code == 1 and second.stderr.contains("another keeper")

    first.signal(:term)
    expect first.wait_for_exit(1s) == 0
  })
}
