// The command line. README.md says how to use it.
import cli
import client
import io
import settings
import sockets
import time
import ./assignments { Assignments }
import ./board { Knowledge }
import ./config { Config, ConfigFile }
import ./keeper
import ./last_words { LastWords, Memory }
import ./moves
import ./polls
import ./radio { Ends, Radio }
import ./records { Records }
import ./report
import ./scans
import ./trial { Trial }

// The functions that hold the claims about a change are the only ways to make or record one.
claim never uses Http.send except [Radio.status, Radio.trouble, Radio.scan, Ends.order]
claim never uses Ends.order except [Ends.arm, Ends.tune, Ends.confirm]
claim never uses Ends.arm except [Trial.move_link, Trial.rescue]
claim never uses Ends.tune except [Trial.move_link, Trial.rescue]
claim never uses Ends.confirm except [Trial.move_link, Trial.rescue]
claim never uses Trial.move_link except [moves.take_step]
claim never uses Trial.rescue except [moves.take_step, moves.settle_open_move]
claim never uses Records.save except [moves.take_step, moves.settle_open_move]
claim never uses Knowledge.finish except [moves.take_step, moves.settle_open_move]
claim never uses Knowledge.call_off except [moves.take_step]
claim never uses files except [files.read, io.make_folders, io.lock, Records.save]
claim never uses Radio.scan except [scans.scan]

// These two give a link a channel without looking at its neighbors.
claim never uses Assignments.observe except [polls.learn_channel]
claim never uses Assignments.resume except [keeper.resume_open_moves]

// Moves a network's radio links away from interference.
data Options {
  network: cli.File?,  // the network's description (default: network.json)
  data: cli.File?,     // the folder that moves are recorded in (default: data)
  command: Command,
}

type Command =
  | run                  // watch the links and move the poor ones, until stopped
  | check                // check the network's description, and call no radio
  | status               // ask every link how it is, and change nothing
  | history              // list the moves so far
  | hours(HoursOptions)  // say which links are busy, and until when

data HoursOptions {
  at: time.Timestamp?,  // an RFC 3339 time to answer for (default: now)
}

Options is cli.Cli { command as "COMMAND" }
HoursOptions is cli.Cli { at as "--at TIME" }

fn load_config() -> Config {
  Config.from_file(settings.load(() => {
    settings.read_json<ConfigFile>(cli.given<Options>().network?.path() else "network.json")
  }))
}

fn run_until_stopped(config: Config, records: Records) -> u8 {
  (unsettled, _) =
    sockets.until_signal([:int, :term, :hup], forever, () => keeper.run(config, records))
  for link in unsettled {
    Log.line("link {link.name}: its move isn't settled, so it may be stranded until the next run")
  }

  if unsettled.is_empty() { 0 } else { 1 }
}

fn perform(command: Command, config: Config, records: Records) -> u8 {
  match command {
    :run => run_until_stopped(config, records)
    :check => report.print_routes(config)
    :status => report.print_status(config)
    :history => report.print_history(config, records)
    :hours(options) => report.print_hours(config, options.at?.moment() else Clock.now())
  }
}

fn main() -> u8 {
  options = cli.read<Options>("keeper") catch e { return cli.report(e) }
  config = load_config() catch e { return io.report(2, "keeper: {e}") }
  records = Records { folder: options.data?.path() else "data" }

  // Unless it's quiet, a dark mast puts two lines in the log at every poll.
  with Http = client.new_pool(quiet: true), LastWords = Memory() {
    perform(options.command, config, records) catch e { io.report(1, "keeper: {e}") }
  }
}
