// The file that keeps a game between sittings. It holds a signature, a checksum and the saved game.
import bytes
import crc
import io
import ./game { Game }
import ./shelf { Saved }

const signature = "band-organ game\n"

pub data BadFile { name: Text, flaw: Flaw }

pub table Flaw | message: LogLine {
  not_whole    | "isn't a whole saved game"
  breaks_rule  | "breaks a rule of the game"
  changed      | "has changed since this run last saw it, so it was left alone"
}

pub BadFile is Shown {
  fn text(self) -> LogLine { "{@name} {@flaw.message}" }
}

fn encode(saved: Saved) -> List<u8> {
  body = bytes.encode(saved)
  var contents = copy signature.bytes
  contents.put_le32(crc.crc32(0, body))
  contents + body
}

// Without the checksum, a damaged byte could pass for another pin or another card.
fn decode(contents: [u8]) -> Saved? {
  rest = try contents.strip_prefix(signature)
  checksum = try rest.le32(0)
  body = rest[4..]
  if checksum != crc.crc32(0, body) { return none }
  bytes.try_decode<Saved>(body)
}

pub proof fn reads_back(saved: Saved) { claim decode(encode(saved)) == saved }

// The bytes are kept too, since the same game can be written in more than one way.
data Version { saved: Saved, contents: List<u8> }

// Someone else's file is refused by its start, since it may be too large to read whole.
fn read_version(file: io.File) -> Version? {
  start = try file.read_exact(0, signature.size)
  if start != signature.bytes { return none }
  contents = file.read_all()
  Version { saved: try decode(contents), contents }
}

// With no path, nothing is read or written.
pub type SaveFile {
  path: Path?,
  held: Version? = none,  // what this run last read or wrote
}

pub fn SaveFile.new(take path: Path?) -> SaveFile { SaveFile { path } }

// Returns a new game if there's no file.
pub fn SaveFile.load(edit self, seed: u64) -> Game {
  claim never uses files except [files.read]

  path = @path else return Game.new(seed)
  file = io.open(path) catch io.Error { reason: :missing, .. } { return Game.new(seed) }
  found = read_version(file) else fail BadFile { name: path.display(), flaw: :not_whole }
  game = Game.resume(found.saved, seed)
    else fail BadFile { name: path.display(), flaw: :breaks_rule }
  @held = found
  game
}

// Writes only if the game has changed, and only over what this run last read or wrote.
pub fn SaveFile.keep(edit self, game: Game) {
  claim if @path is none { io.update never called }

  path = @path else return
  saved = game.saved()
  if @held?.saved == saved { return }
  contents = encode(saved)
  replace_known(path, @held?.contents, contents)
  @held = Version { saved, contents }
}

// Fails unless the file is missing or holds `known`. Updates take turns, so no other run can save
// between the comparison and the write.
fn replace_known(path: Path, known: [u8]?, contents: [u8]) {
  changed = BadFile { name: path.display(), flaw: :changed }

  // Someone else's file may be too large to read whole, so its size is compared first.
  if io.stat(path) is some(stat) and stat.size != known?.size { fail changed }
  io.update(path, found => {
    if found is not none and found != known { fail changed }
    contents
  })
}
