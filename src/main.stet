import cli

// A puzzle: rebuild a fairground organ's drum pattern from a few pinned wheels.
data Options {}

Options is cli.Cli {}

fn main() -> u8 {
  _ = cli.read<Options>("band-organ") catch e { return cli.report(e) }
  Console.print("WHEELS FOR THE BAND ORGAN")
  0
}
