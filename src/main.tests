// These tests run the real main on a simulated machine.
import tasks
import server/scenarios {
  HostProcess, becomes_true, check_all_or_nothing, check_concurrent, main_host, read_file,
  read_file_bytes, remove_file, run_command, start_command, write_file,
}

fn on_a_machine(scene: fn()) { scenarios.run(main, autostart: false, scene) }

test "it plays until quit, and reads no further" with scenarios {
  on_a_machine(() => {
    result = run_command("", input: "strike bass 4 1\r\nstrike snare 6 3\nquit\nhelp\n")
    expect result.exit_code == 0 and result.stderr == ""
    expect result.stdout.starts_with("WHEELS FOR THE BAND ORGAN\n")
    expect result.stdout.ends_with("for another tune.\n\nThe organ winds down. Good night!\n\n")
  })
}

test "the end of input ends the game, and an unknown option is refused" with scenarios {
  on_a_machine(() => {
    result = run_command("", input: "undo")
    expect result.exit_code == 0 and result.stdout.ends_with("There's nothing to undo.\n\n")
    expect run_command("--loud").exit_code == 2
  })
}

test "every reply is printed whole and in order" with scenarios {
  on_a_machine(() => {
    lines: List<Text> = ["tune 10", "s b 3 1", "hint", "hint", "dance", "fold bass 7", "help"]
    var game = Game.new(), expected = game.welcome().join("\n") + "\n\n"
    for line in lines { expected.add(game.respond(line).join("\n") + "\n\n") }
    expect run_command("", input: lines.join("\n")).stdout == expected
  })
}

// Plays these lines on the file `book`, and returns all that's printed.
fn sitting(lines: [Str]) -> Text {
  result = run_command("--save book", input: lines.join("\n"))
  expect result.exit_code == 0 and result.stderr == ""
  result.stdout
}

fn start_sitting() -> HostProcess {
  process = start_command("--save book")
  expect becomes_true(1m, () => process.stdout().contains("Pins: "))
  process
}

fn type_line(process: HostProcess, line: Str) {
  printed = process.stdout().size
  process.type_text("{line}\n")
  expect becomes_true(1m, () => process.stdout().size > printed)
}

fn expect_refusal(name: Str) {
  result = run_command("--save {name}", input: "strike bass 4 1\n")
  expect result.exit_code == 1 and result.stdout == "" and result.stderr.contains(name)
}

test "a missing file is made as a new game, but a missing folder isn't" with scenarios {
  on_a_machine(() => {
    process = start_sitting()
    expect read_file_bytes("book") is not none
    process.signal(:kill)
    expect sitting(["undo"]) == run_command("", input: "undo").stdout
    expect_refusal("nowhere/book")
  })
}

test "a move that was answered outlasts a kill" with scenarios {
  on_a_machine(() => {
    process = start_sitting()
    for line in ["tune 3", "s b 5 1"] { type_line(process, line) }
    process.signal(:kill)
    shown = sitting([])
    expect shown.contains("== Tune 3:") and shown.contains("Pins: 1 of 4.")
  })
}

test "whatever fails in a save, the file opens as the old game or the new" with scenarios {
  // It plays the game again for each fault at each step of a save, which a slow machine may not
  // finish in the usual time.
  set_time_limit(120s)
  on_a_machine(() => {
    if each(false, true) { _ = sitting(["s s 6 3"]) }

    // A run that changes nothing doesn't write. So it doesn't protect from a later power cut a move
    // whose save was interrupted, and which was therefore never answered.
    check_all_or_nothing(
      "--save book",
      input: "s b 4 1\n",
      reads: ["--save book"],
      second_run_lasts: false,
    )
  })
}

test "a file that isn't a whole saved game is refused, and left as it was" with scenarios {
  on_a_machine(() => {
    contents = each("eggs\nmilk\n", "")
    write_file("shopping.txt", contents)
    expect_refusal("shopping.txt")
    expect read_file("shopping.txt") == contents
  })
}

test "a file that can't be read isn't taken for a missing one" with scenarios {
  on_a_machine(() => {
    _ = sitting(["s b 4 1"])
    main_host().edit_disk(disk => disk.denied = ["book"])
    expect_refusal("book")
    main_host().edit_disk(disk => disk.denied = [])
    expect sitting([]).contains("Pins: 1 of 3.")
  })
}

test "a save that fails is reported in place of the reply" with scenarios {
  on_a_machine(() => {
    process = start_sitting()
    type_line(process, "s b 4 1")
    printed = process.stdout()
    main_host().edit_disk(disk => disk.free_bytes = 0)
    process.type_text("s s 6 3\nhelp\n")
    expect process.wait_for_exit(1m) == 1
    expect process.stdout() == printed and process.stderr().contains("book")
    expect sitting([]).contains("Pins: 1 of 3.")
  })
}

fn book() -> List<u8> { read_file_bytes("book") else panic("the file is missing") }

const has_changed = `"book" has changed`

// Types a line that changes the game, in a run whose file has changed under it.
fn expect_to_give_way(process: HostProcess, line: Str) {
  (printed, contents) = (process.stdout(), read_file_bytes("book"))
  process.type_text("{line}\nhelp\n")
  expect process.wait_for_exit(1m) == 1
  expect process.stdout() == printed and process.stderr().contains(has_changed)
  expect read_file_bytes("book") == contents
}

test "a run left open doesn't wipe out another's win" with scenarios {
  on_a_machine(() => {
    left_open = start_sitting()
    _ = sitting(["strike bass 4 1", "strike snare 6 3"])
    expect_to_give_way(left_open, "hint")
    expect sitting(["tunes"]).contains("restored with 2 pins, unaided")
  })
}

test "a text file that's put in the save's place is left alone" with scenarios {
  on_a_machine(() => {
    process = start_sitting()
    write_file("book", "eggs\nmilk\n".repeat(each(1, 0, 1000)))
    expect_to_give_way(process, "strike bass 4 1")
  })
}

test "a file that has changed in just one bit is left alone" with scenarios {
  on_a_machine(() => {
    process = start_sitting()
    var contents = book()
    contents[each(0, contents.size - 1)] ^= 1
    write_file("book", contents)
    expect_to_give_way(process, "strike bass 4 1")
  })
}

test "a run whose file has changed can still look around and quit" with scenarios {
  on_a_machine(() => {
    first = start_sitting()
    type_line(first, "s b 4 1")
    _ = sitting(["tune 3"])
    contents = read_file_bytes("book")
    for line in ["show", "tunes", "attic", "fold bass 4", "help", "s b 4 1", "tune 1", "quit"] {
      type_line(first, line)
    }

    expect first.wait_for_exit(1m) == 0 and first.stderr() == ""
    expect read_file_bytes("book") == contents
  })
}

type Seat = Int where 0 <= it <= 2
type Event = start(Seat) | change(Seat) | look(Seat) | delete | restore(u8) | overwrite(List<u8>)

// `seen` is what the file held after the run's welcome or its last save.
data Run { process: HostProcess, seen: List<u8> }

test "a run saves just when the file is missing, or as that run last saw it" (events: [Event; 12])
    with scenarios {
  on_a_machine(() => {
    var runs = Map<Seat, Run>()
    for seat in 0..3 { runs[seat] = Run { process: start_sitting(), seen: book() } }
    var backups: List<List<u8>> = [book()]
    for at, event in events {
      contents = read_file_bytes("book")
      match event {
        :start(seat) => if contents is some(held) and not backups.has(held) {
          expect_refusal("book")
        } else {
          runs[seat] = Run { process: start_sitting(), seen: book() }
        }
        :change(seat) => if runs.swap_remove(seat) is some(run) {
          if contents is none or contents == run.seen {
            type_line(run.process, "random easy {at}")
            expect sitting([]).contains("random easy {at}\n")
            runs[seat] = Run { ..run, seen: book() }
            backups.push(book())
          } else {
            expect_to_give_way(run.process, "random easy {at}")
          }
        }
        :look(seat) => if runs.get(seat) is some(run) {
          type_line(run.process, "tunes")
          expect read_file_bytes("book") == contents
        }
        :delete => if contents is not none { remove_file("book") }
        :restore(number) => write_file("book", backups[Int(number) % backups.size])
        :overwrite(other) => write_file("book", other)
      }
    }
  })
}

test "at whatever step of a save another run saves too, neither's work is lost" with scenarios {
  on_a_machine(() => {
    if each(false, true) { _ = sitting([]) }
    check_concurrent(
      "--save book",
      "--save book",
      reads: ["--save book"],
      busy: [has_changed],
      first_input: "s b 4 1\n",
      second_input: "s s 6 3\n",
    )
  })
}

test "when three runs save at once, the file has just the moves that were answered" with scenarios {
  on_a_machine(() => {
    if each(false, true) { _ = sitting([]) }
    results = simulate(only: [], () => {
      tasks.map_index(3, at => run_command("--save book", input: "strike bass {at + 2} 1\n"))
    })

    shown = sitting([])
    expect results.any(result => result.exit_code == 0)
    for at, result in results {
      is_kept = shown.contains("wheel {at + 2} ")
      expect result.stdout.contains("wheel {at + 2} ") == is_kept
      expect result.exit_code == if is_kept { 0 } else { 1 }
      expect result.stderr.contains(has_changed) == not is_kept
    }
  })
}

test "the card, its pins and undo history, help and records all come back" with scenarios {
  on_a_machine(() => {
    _ = sitting([
      "tune 3",
      "strike bass 5 1",
      "hint bass",
      "fold snare 5",
      "strike snare 2 2",
      "muffle snare 5 1",
      "tune 2",
      "answer",
      "tune 4",
      "strike snare 12 3 8",
      "strike snare 5 3",
      "hint",
    ])
    shown = sitting([
      "hint snare", "undo", "tunes", "strike bass 2 1", "muffle bass 3 3", "tune 2",
      "strike bass 3 1", "strike bass 4 1", "strike snare 3 3", "tunes", "quit",
    ])
    expect shown.contains("Type help to see the commands.\n\n== Tune 4: The False Friend")
    expect shown.contains("""
      Pins: 3 of 4.
      The bass has a steady pulse that you haven't used. Type hint for more.

      Listen to the snare on beat 13.
      Ask again for the move.
      """)
    expect shown.contains("""
         2  Three Against Four       12 beats
         3  The Missing Step         10 beats  restored with 3 pins, unaided
      >  4  The False Friend         12 beats  started
      """)
    expect shown.contains("""
      >  2  Three Against Four       12 beats  restored with 3 pins and the answer
         3  The Missing Step         10 beats  restored with 3 pins, unaided
         4  The False Friend         12 beats  restored with 4 pins and hints
      """)
  })
}

test "work on random cards comes back too" with scenarios {
  on_a_machine(() => {
    first = sitting([
      "random hard 29", "m b 5 1", "m b 5 5", "s b 3 2", "s b 5 3", "s s 12 2", "s s 12 11",
      "s c 12 1", "s c 12 10", "random easy 10", "s b 4 1", "random easy 9", "s b 4 1",
      "random medium 5", "s b 4 1", "clear", "attic",
    ])
    expect first.trim_end().ends_with("""
      for more.

        random easy 9: started
        random easy 10: started
        random hard 29: restored with 8 pins, unaided
      """)

    second = sitting(["undo", "attic", "random hard 29", "clear", "attic"])
    expect second.contains("""
        random easy 9: started
        random easy 10: started
      > random medium 5: started
        random hard 29: restored with 8 pins, unaided
      """)
    expect second.trim_end().ends_with("""
        random medium 5: started
      > random hard 29: restored with 8 pins, unaided
      """)
  })
}

test "a fill can be undone in the next sitting, and still counts as the answer" with scenarios {
  on_a_machine(() => {
    var game = Game.new()
    _ = game.respond("random easy 9")
    unfilled = game.respond("strike bass 4 1").join("\n")

    _ = sitting(["random easy 9", "strike bass 4 1", "fill bass"])
    shown = sitting(["undo"])
    expect shown.contains("Pins: 2 of 6.\nThe snare has") and shown.trim_end().ends_with(unfilled)

    _ = sitting(["tune 1", "fill bass"])
    expect sitting(["undo", "s b 4 1", "s s 6 3", "tunes"]).contains("with 2 pins and the answer")
  })
}

test "a fill that only empties a drum leaves the help as it was, in the next sitting too"
    with scenarios {
  on_a_machine(() => {
    _ = sitting([
      "strike cymbal 2 1", "fill cymbal", "tune 3", "hint", "strike bass 5 1", "strike cymbal 2 1",
      "strike snare 2 2", "muffle snare 5 1", "fill cymbal",
    ])
    shown = sitting(["tune 1", "s b 4 1", "s s 6 3", "tune 2", "fill bass", "s s 3 3", "tunes"])
    expect shown.contains("""
         1  First Turn               12 beats  restored with 2 pins, unaided
      >  2  Three Against Four       12 beats  restored with 3 pins and the answer
         3  The Missing Step         10 beats  restored with 3 pins and hints
      """)
  })
}
