// How the command reads and prints escapes and invisible characters.
import server/scenarios { run_command }
import ../main { expect_only_trails, expect_report, with_tool }

test "an escaped >> starts no meeting" with scenarios {
  input = "Hay un [faro].\n> Rosa: faro\n\\>> Lucho: dice el letrero del [bote].\n"
  expected = """
    HINT TRAILS (2)
      faro (round 0)
        1. Watch the opening scene: learn faro (line 1)
      bote (round 1)
        1. Watch the opening scene: learn faro (line 1)
        2. Ask Rosa about faro: learn bote (line 3)
    """
  expect_only_trails(input, expected)
}

test "names are printed as the player sees them, and advice as it's written" with scenarios {
  input = """
    La [sala \\#1] y el [faro\u{200e}].
    > Guardia \\#2: faro
    Toma [la \\[vieja\\]|llave].
    > Rosa: sala #1
    Busca la lla\u{200e}ve en el muelle \\#3.
    > Rosa: muelle \\#3
    """
  expected = """
    HINT TRAILS (3)
      sala #1 (round 0)
        1. Watch the opening scene: learn sala #1 (line 1)
      faro (round 0)
        1. Watch the opening scene: learn faro (line 1)
      llave (round 1)
        1. Watch the opening scene: learn faro (line 1)
        2. Ask Guardia #2 about faro: learn llave ("la [vieja]", line 3)

    UNREACHABLE REPLIES (1)
      line 6: Ask Rosa about muelle #3
        muelle #3 is never highlighted

    BROKEN HIGHLIGHTS (0)

    PROBABLY FORGOTTEN HIGHLIGHTS (2)
      line 5: write [llave]? The player may not know it yet
      line 5: write [muelle \\#3]? The player never learns it

    """
  expect_report(input, 1, expected)
}

test "a script can't send control codes to the terminal" with scenarios {
  with_tool(() => {
    expect run_command("-", input: "[a\u{1b}c]").stdout.contains("  ac (round 0)")
  })
}
