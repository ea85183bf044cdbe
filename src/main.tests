// These tests run the real main on a simulated machine. So do those in cases/, which has a file for
// each subject and uses the helpers here.
import server/scenarios { CommandResult, run_command, write_file }
import ./games { Game }
import ./report { section, whole_report }

const caleta: Str = embed "../examples/caleta.txt"

const nothing_to_mend =
  "UNREACHABLE REPLIES (0)\n\nBROKEN HIGHLIGHTS (0)\n\nPROBABLY FORGOTTEN HIGHLIGHTS (0)\n"

pub fn with_tool(scene: fn()) { scenarios.run(main, autostart: false, scene) }

// Gives the script as a file, and then on standard input.
pub fn expect_report(script: Str, exit_code: Int, stdout: Str) {
  with_tool(() => {
    write_file("guion.txt", script)
    expect run_command("guion.txt") == CommandResult { exit_code, stdout }
    expect run_command("-", input: script) == CommandResult { exit_code, stdout }
  })
}

// The report has these trails, and its other sections are empty.
pub fn expect_only_trails(script: Str, trails: Str) {
  expect_report(script, 0, "{trails}\n\n{nothing_to_mend}")
}

// The script gets no report, and each of these lines is named with this message.
pub fn expect_refusal(script: Str, lines: [Int], message: Str) {
  stderr = lines.map(line => "keyword-trail: line {line}: {message}\n").join("")
  with_tool(() => {
    expect run_command("-", input: script) == CommandResult { exit_code: 2, stderr }
  })
}

test "the whole report" with scenarios {
  input = """
    El [faro] y la [niebla].
    > Rosa: faro
    Pregunta por [mi compadre|farero] y su [llave.
    > Lucho: farero + niebla
    Anda al [BOTE|bote].
    > Lucho: llave + faro
    Abre la [cueva] de Mi Compadre, en bote.
    > Rosa: cueva
    """
  expected = """
    HINT TRAILS (4)
      faro (round 0)
        1. Watch the opening scene: learn faro (line 1)
      niebla (round 0)
        1. Watch the opening scene: learn niebla (line 1)
      farero (round 1)
        1. Watch the opening scene: learn faro (line 1)
        2. Ask Rosa about faro: learn farero ("mi compadre", line 3)
      bote (round 2)
        1. Watch the opening scene: learn faro (line 1), niebla (line 1)
        2. Ask Rosa about faro: learn farero ("mi compadre", line 3)
        3. Ask Lucho about farero + niebla: learn bote (line 5)

    UNREACHABLE REPLIES (2)
      line 6: Ask Lucho about llave + faro
        llave is never highlighted
      line 8: Ask Rosa about cueva
        cueva is only highlighted in unreachable replies, first on line 7

    BROKEN HIGHLIGHTS (1)
      line 3, column 40: this [ is never closed

    PROBABLY FORGOTTEN HIGHLIGHTS (3)
      line 3: write [llave]? The player never learns it
      line 7: write [Mi Compadre|farero]? The player may not know it yet
      line 7: write [bote]? The player may not know it yet

    """
  expect_report(input, 1, expected)
}

test "the example gets the report that README.md shows" with scenarios {
  expected = """
    HINT TRAILS (4)
      faro (round 0)
        1. Watch the opening scene: learn faro (line 2)
      niebla (round 0)
        1. Watch the opening scene: learn niebla (line 2)
      farero (round 1)
        1. Watch the opening scene: learn faro (line 2)
        2. Ask Doña Rosa about faro: learn farero ("mi compadre", line 5)
      bote (round 2)
        1. Watch the opening scene: learn faro (line 2), niebla (line 2)
        2. Ask Doña Rosa about faro: learn farero ("mi compadre", line 5)
        3. Ask Don Lucho about farero + niebla: learn bote (line 8)

    UNREACHABLE REPLIES (2)
      line 10: Ask Don Lucho about llave
        llave is never highlighted
      line 13: Ask La Pincoya about Caleuche + cueva
        Caleuche is never highlighted
        cueva is only highlighted in unreachable replies, first on line 11

    BROKEN HIGHLIGHTS (1)
      line 8, column 62: this [ is never closed

    PROBABLY FORGOTTEN HIGHLIGHTS (2)
      line 5: write [Caleuche]? The player never learns it
      line 8: write [llave]? The player never learns it

    """
  expect_report(caleta, 1, expected)
}

test "each kind of broken highlight is listed with its line and column" with scenarios {
  input = """
    El [faro y la [llave].
    > Rosa: llave
    Nada] de [] ni [a| ] ni [a|b|c].
    > Rosa: faro

    """
  expected = """
    HINT TRAILS (1)
      llave (round 0)
        1. Watch the opening scene: learn llave (line 1)

    UNREACHABLE REPLIES (1)
      line 4: Ask Rosa about faro
        faro is never highlighted

    BROKEN HIGHLIGHTS (5)
      line 1, column 4: this [ is never closed
      line 3, column 5: this ] closes nothing
      line 3, column 10: this highlight has a blank wording or topic
      line 3, column 16: this highlight has a blank wording or topic
      line 3, column 25: this highlight has more than one |

    PROBABLY FORGOTTEN HIGHLIGHTS (1)
      line 1: write [faro]? The player never learns it

    """
  expect_report(input, 1, expected)
}

test "exit codes and errors" with scenarios {
  with_tool(() => {
    write_file("game.txt", "[a]\n> X: a\n")
    expect run_command("game.txt").exit_code == 0
    expect run_command("-", input: "").exit_code == 0

    // A mention is only advice.
    expect run_command("-", input: "[a] b\n> X: a\n[b]").exit_code == 0
    expect run_command("-", input: "[a").exit_code == 1
    expect run_command("-", input: "> X: a").exit_code == 1
    expect run_command("").exit_code == 2
    expect run_command("x")
      == CommandResult { exit_code: 2, stderr: "keyword-trail: \"x\": no such file or folder\n" }
    expect run_command("-", input: "[a]\n> X:") == CommandResult {
      exit_code: 2,
      stderr: "keyword-trail: line 2: the heading is missing a topic\n",
    }
  })
}

// report.tests and mentions.tests check what the other sections say.
test "a game gets its whole report, and fails just if it has a fault" (seed: u64) with scenarios {
  game = Game(seed, with_meetings: each(false, true))
  whole = whole_report(game.text)
  player = game.play()
  is_sound = game.complaints.is_empty() and player.heard.size == game.scenes.size
  with_tool(() => {
    expect run_command("-", input: game.text)
      == CommandResult { exit_code: if is_sound { 0 } else { 1 }, stdout: whole }
  })

  expect section(whole, "HINT TRAILS")[1..].count(line => not line.starts_with("    "))
    == player.known.size
  expect whole.contains("MEETING TRAILS") == game.has_meetings()
  expect section(whole, "BROKEN HIGHLIGHTS")[1..]
    == game.complaints.map(each => "  line {each.line}, column {each.column}: {each.message}")
}
