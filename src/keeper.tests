// The running keeper, on the simulated radios.
import server/scenarios { Peers, run_command, start_command, wait }
import ./field
import ./scenes { with_keeper }

with scenarios, Peers = field.valley()

test "good links are polled and now and then scanned, and that's all" {
  with_keeper(policy: `{"scan_seconds":300}`, () => {
    keeper = start_command("run")
    wait(4m)
    expect Peers.scans.size == 8
    expect keeper.stderr().contains("link market: found on 5200/20")

    Peers.links["market"].far.is_powered = false
    wait(4m)
    expect Peers.scans[8..] == ["hill", "hill", "school", "school"]
    expect keeper.stderr().count("link market: down") == 1
    expect keeper.stderr().count("link clinic: unreachable") == 1
    expect Peers.events.is_empty()
  })
}

test "a scan with too few or too many answers counts as failed, and is retried after a pause" {
  with_keeper(policy: `{"poor_polls":2,"retry_seconds":300}`, () => {
    answers = List.filled(each(0, 4, 6), -90)
    Peers.jam("market")
    Peers.links["market"].far.scan_result = answers
    keeper = start_command("run")
    wait(5m)
    expect keeper.stderr().count("link market: the scan didn't finish") == 1
    expect Peers.events.is_empty()

    Peers.links["market"].far.scan_result = none
    wait(2m)
    expect Peers.channel_of("market") == 5240
  })
}

test "a second keeper is turned away" {
  with_keeper(() => {
    first = start_command("run")
    wait(1s)
    second = run_command("run")
    expect second.exit_code == 1 and second.stderr.contains("another keeper")

    first.signal(:term)
    expect first.wait_for_exit(1s) == 0
  })
}
