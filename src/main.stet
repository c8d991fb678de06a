// The command line. README.md says how to use it.
import cli
import io
import settings
import ./config { Config, ConfigFile }

// Moves a network's radio links away from interference.
data Options {
  network: cli.File?,  // the network's description (default: network.json)
  command: Command,
}

type Command =
  | check  // check the network's description, and call no radio

Options is cli.Cli { command as "COMMAND" }

fn load_config() -> Config {
  Config.from_file(settings.load(() => {
    settings.read_json<ConfigFile>(cli.given<Options>().network?.path() else "network.json")
  }))
}

fn print_routes(config: Config) -> u8 {
  for link in config.links {
    masts = link.upstream.map(id => config.links[id].near_mast) + [link.near_mast, link.far_mast]
    Console.print("{link.name}: {masts.join(" > ")}")
  }

  0
}

fn main() -> u8 {
  options = cli.read<Options>("keeper") catch e { return cli.report(e) }
  config = load_config() catch e { return io.report(2, "keeper: {e}") }
  match options.command {
    :check => print_routes(config)
  }
}
