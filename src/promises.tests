// Which channel a link gets when its ends hear different things, on the simulated radios.
import server/scenarios { Peers, run_command, start_command, wait }
import ./field { Field, chain }
import ./scenes { history, with_keeper }

with scenarios, Peers = Field { links: chain() }

// Sets the signal that an end hears, and its noise on 5180, 5200, 5220, 5240 and 5260.
fn set_end(name: Str, is_far: Bool, signal_dbm: Int, noise_dbm: [Int; 5]) {
  Peers.links[name].end(is_far).hears_dbm = signal_dbm
  for i, dbm in noise_dbm { Peers.links[name].end(is_far).noise[5180 + 20 * i] = dbm }
}

test "a link moves for its poor end's sake, though the other end's noise is louder everywhere else" {
  with_keeper(chain(), `{}`, () => {
    set_end("trunk", is_far: false, -57, [-74, -74, -74, -74, -74])
    set_end("trunk", is_far: true, -60, [-69, -90, -90, -90, -90])
    _ = start_command("run")
    wait(30m, jumps: 200)
    expect history() == ["trunk 5180/20 > 5220/20 at 9 dB: kept"]
    expect run_command("status").stdout.contains("trunk: good on 5220/20, 17 dB")
  })
}
