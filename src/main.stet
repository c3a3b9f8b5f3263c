// The starnav command. Only this module touches files, the terminal or the clock.
import cli
import io
import ./sky

// Works out where a lost spacecraft is pointing, from one noisy view of an invented sky.
type Command =
  | sky(SkyOptions)  // invent a sky

data SkyOptions {
  stars: sky.StarCount = 10_000,  // how many stars
  seed: Int = 1,                  // the same seed gives the same sky
  out: cli.File?,                 // where to save it, instead of printing it
}

Command is cli.Cli
SkyOptions is cli.Cli { out as "-o --out FILE" }

const exit_trouble: u8 = 2

fn invent_sky(options: SkyOptions) {
  io.save_or_print(options.out?.path(), write => sky.invent(options.stars, options.seed, write))
}

fn run(command: Command) -> u8 {
  match command {
    :sky(options) => invent_sky(options)
  }

  0
}

fn main() -> u8 {
  command = cli.read<Command>("starnav") catch e { return cli.report(e) }
  run(command) catch e { io.report(exit_trouble, "starnav: {e}") }
}
