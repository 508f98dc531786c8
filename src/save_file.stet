// The file that keeps a game between sittings. It holds a signature, a checksum and the saved game.
import bytes
import crc
import io
import ./game { Game, Saved }

const signature = "band-organ game\n"

pub data BadFile { name: Text, flaw: Flaw }

pub table Flaw | message: LogLine {
  not_whole    | "isn't a whole saved game"
  breaks_rule  | "breaks a rule of the game"
}

pub BadFile is Shown {
  fn text(self) -> LogLine { "{@name} {@flaw.message}" }
}

fn encode(saved: Saved) -> List<u8> {
  body = bytes.encode(saved)
  var contents = copy signature.bytes
  contents.put_le32(crc.crc32(0, body))
  contents + body
}

// Without the checksum, a damaged byte could pass for another pin or another card.
fn decode(contents: [u8]) -> Saved? {
  rest = try contents.strip_prefix(signature)
  checksum = try rest.le32(0)
  body = rest[4..]
  if checksum != crc.crc32(0, body) { return none }
  bytes.try_decode<Saved>(body)
}

pub proof fn reads_back(saved: Saved) { claim decode(encode(saved)) == saved }

// Someone else's file is refused by its start, since it may be too large to read whole.
fn read_saved(file: io.File) -> Saved? {
  start = try file.read_exact(0, signature.size)
  if start == signature.bytes { decode(file.read_all()) } else { none }
}

// With no path, nothing is read or written.
pub type SaveFile {
  path: Path?,
  held: Saved? = none,  // what this run last read or wrote
}

pub fn SaveFile.new(take path: Path?) -> SaveFile { SaveFile { path } }

// Returns a new game if there's no file.
pub fn SaveFile.load(edit self, seed: u64) -> Game {
  claim never uses files except [files.read]

  path = @path else return Game.new(seed)
  file = io.open(path) catch io.Error { reason: :missing, .. } { return Game.new(seed) }
  saved = read_saved(file) else fail BadFile { name: path.display(), flaw: :not_whole }
  game = Game.resume(saved, seed) else fail BadFile { name: path.display(), flaw: :breaks_rule }
  @held = saved
  game
}

// Writes only if the game has changed, so that just looking never overwrites another run's work.
pub fn SaveFile.keep(edit self, game: Game) {
  claim if @path is none { io.save never called }

  path = @path else return
  saved = game.saved()
  if @held == saved { return }
  io.save(path, encode(saved))
  @held = saved
}
