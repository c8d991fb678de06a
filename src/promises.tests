// Which channel a link gets when its ends hear different things, on the simulated radios.
import server/scenarios { Peers, run_command, start_command, wait }
import ./field { Field, chain }
import ./scenes { history, keeper_closing, with_keeper }

with scenarios, Peers = Field { links: chain() }

// Sets the signal that an end hears, and its noise on 5180, 5200, 5220, 5240 and 5260.
fn set_end(name: Str, is_far: Bool, signal_dbm: Int, noise_dbm: [Int]) {
  Peers.links[name].end(is_far).hears_dbm = signal_dbm
  for i, dbm in noise_dbm { Peers.links[name].end(is_far).noise[5180 + 20 * i] = dbm }
}

test "a link moves for its poor end's sake, though the other end's noise is louder everywhere else" {
  with_keeper(chain(), `{}`, () => {
    set_end("trunk", is_far: false, -57, [-74, -74, -74, -74, -74])
    set_end("trunk", is_far: true, -60, [-69, -90, -90, -90, -90])
    _ = start_command("run")
    wait(30m, jumps: 200)
    expect history() == ["trunk 5180/20 > 5220/20 at 9 dB: kept"]
    expect run_command("status").stdout.contains("trunk: good on 5220/20, 17 dB")
  })
}

// These ranges leave every channel some signal.
type Signal = Int where -62 <= it <= -52
type Noise = Int where -85 <= it <= -65

data Hearing { signal: Signal, noise: [Noise; 5] }

type Kind = ordinary | off_closed_channel | shift

test "every kind of move goes to the channel that really is best" (near: Hearing, far: Hearing) {
  with_keeper(() => {
    Peers.links["market"].frequencies = [5220, 5240, 5260]
    set_end("market", is_far: false, near.signal, [0, 1, 2, 3, 4].map(i => near.noise[i]))
    set_end("market", is_far: true, far.signal, [0, 1, 2, 3, 4].map(i => far.noise[i]))
    market = copy Peers.links["market"]
    best = market.frequencies.min_by(mhz => -market.snr_on(mhz)) else panic("there are three")
    (before, after) = (market.snr_on(5200), market.snr_on(best))

    kind = each(Kind.all)
    if kind is :shift { Peers.set_signals("trunk", [9, 30, 9, 9, 9]) }
    _ = if kind is :off_closed_channel {
      keeper_closing(5190, 5210)
    } else {
      keeper_closing(5600, 5650, `{"poor_polls":2}`)
    }

    wait(4m)
    moves = match kind {
      :ordinary => before < 15 and after >= before + 6
      :off_closed_channel => after >= 15
      :shift => after >= min(before, 15)
    }

    expect Peers.channel_of("market") == if moves { best } else { 5200 }
  })
}
