// Which scripts the command refuses, and with what message.
import server/scenarios { CommandResult, run_command }
import ../main { expect_only_trails, expect_refusal, with_tool }

const lost_heading =
  "this reads like a heading: put it on its own line after >, or else end it with a full stop"

const mark_in_note =
  `a [ in a note would count as dialogue: put the note on its own line, or else write \#`

test "a bracket in a heading's character is refused with its line" with scenarios {
  input = "Hay un [faro].\nY nada más.\n> Rosa [enojada: faro\nVete.\n"
  expect_refusal(input, [3], "a heading's character is written without [ or ]")
}

test "a meeting with a colon and no topic is refused with its line" with scenarios {
  expect_refusal("Hay un [faro].\n>> Rosa:\nHola.\n", [2], "the heading is missing a topic")
}

test "a heading that has lost its > is refused with its line" with scenarios {
  input = """
    [faro] y [tesoro]
    > Rosa: faro
    Hola.
    Lucho: tesoro
    Toma la [llave].
    > Lucho: llave
    Es tuya.
    """
  expect_refusal(input, [4], lost_heading)
}

test "a heading that's joined to a line of dialogue is refused with its line" with scenarios {
  input = """
    [faro] y [niebla]
    >> Rosa
    >> Don Lucho
    > Rosa: faro
    Hola.> DON LUCHO: niebla + faro
    Toma la [llave].
    """
  expect_refusal(input, [5], lost_heading)
}

test "a note that holds a highlight is refused with its line" with scenarios {
  input = """
    [faro]
    > Rosa: faro
    Hola. # TODO dar la [llave]
    > Lucho: llave
    """
  expect_refusal(input, [3], mark_in_note)
}

test "faults of every kind are named in one run" with scenarios {
  input = "> Rosa faro\n> Lucho: bote\nLucho: bote\nHola. # dar el [remo\n"
  stderr = """
    keyword-trail: line 1: a heading needs a colon, as in `> Rosa: faro`
    keyword-trail: line 3: {lost_heading}
    keyword-trail: line 4: {mark_in_note}

    """
  with_tool(() => {
    expect run_command("-", input: input) == CommandResult { exit_code: 2, stderr }
  })
}

test "what only resembles a heading or a note stays dialogue" with scenarios {
  input = """
    [faro]
    > Rosa: faro
    Rosa: faro.
    Letrero: faro
    \\> Rosa: faro
    En la sala #1 hay una [llave]. # revisar
    Marca \\# y pide el [remo].
    """
  expected = """
    HINT TRAILS (3)
      faro (round 0)
        1. Watch the opening scene: learn faro (line 1)
      llave (round 1)
        1. Watch the opening scene: learn faro (line 1)
        2. Ask Rosa about faro: learn llave (line 6)
      remo (round 1)
        1. Watch the opening scene: learn faro (line 1)
        2. Ask Rosa about faro: learn remo (line 7)
    """
  expect_only_trails(input, expected)
}
