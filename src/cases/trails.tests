// The order in which the command prints a trail's steps.
import server/scenarios { run_command }
import ../main { expect_only_trails, expect_report, with_tool }
import ../report { section }

test "a trail finishes with one character before it meets the next" with scenarios {
  input = """
    Mira el [faro].
    >> Rosa
    >> Lucho
    > Rosa: faro
    Toma la [llave].
    > Lucho: llave
    Abre la [cueva].
    """
  expected = """
    HINT TRAILS (3)
      faro (round 0)
        1. Watch the opening scene: learn faro (line 1)
      llave (round 2)
        1. Watch the opening scene: learn faro (line 1)
        2. Meet Rosa
        3. Ask Rosa about faro: learn llave (line 5)
      cueva (round 3)
        1. Watch the opening scene: learn faro (line 1)
        2. Meet Rosa
        3. Ask Rosa about faro: learn llave (line 5)
        4. Meet Lucho
        5. Ask Lucho about llave: learn cueva (line 7)

    MEETING TRAILS (2)
      Rosa (round 1)
        1. Watch the opening scene
        2. Meet Rosa
      Lucho (round 1)
        1. Watch the opening scene
        2. Meet Lucho
    """
  expect_only_trails(input, expected)
}

test "steps are grouped in a script with no meeting, and topics are listed as they're then needed"
    with scenarios {
  input = """
    Hay un [faro] y un [bote].
    > Rosa: faro
    Pregunta por el [farero].
    > Lucho: bote
    Le falta un [remo].
    > Lucho: remo
    Lo cambié por un [mapa].
    > Rosa: farero
    Dejó esta [llave].
    > Pincoya: llave + mapa
    Ahí viene el [Caleuche].
    """
  expected = """
    HINT TRAILS (7)
      faro (round 0)
        1. Watch the opening scene: learn faro (line 1)
      bote (round 0)
        1. Watch the opening scene: learn bote (line 1)
      farero (round 1)
        1. Watch the opening scene: learn faro (line 1)
        2. Ask Rosa about faro: learn farero (line 3)
      remo (round 1)
        1. Watch the opening scene: learn bote (line 1)
        2. Ask Lucho about bote: learn remo (line 5)
      mapa (round 2)
        1. Watch the opening scene: learn bote (line 1)
        2. Ask Lucho about bote: learn remo (line 5)
        3. Ask Lucho about remo: learn mapa (line 7)
      llave (round 2)
        1. Watch the opening scene: learn faro (line 1)
        2. Ask Rosa about faro: learn farero (line 3)
        3. Ask Rosa about farero: learn llave (line 9)
      Caleuche (round 3)
        1. Watch the opening scene: learn bote (line 1), faro (line 1)
        2. Ask Lucho about bote: learn remo (line 5)
        3. Ask Lucho about remo: learn mapa (line 7)
        4. Ask Rosa about faro: learn farero (line 3)
        5. Ask Rosa about farero: learn llave (line 9)
        6. Ask Pincoya about llave + mapa: learn Caleuche (line 11)
    """
  expect_only_trails(input, expected)
}

test "characters go in the order of their last steps" with scenarios {
  input = """
    Sube la [niebla].
    >> Lucho
    Cuida mi [bote].
    >> Rosa
    > Rosa: niebla
    Busca a [mi compadre|farero].
    > Lucho: farero + bote
    Se fue a la [cueva].
    """
  expected = """
    HINT TRAILS (4)
      niebla (round 0)
        1. Watch the opening scene: learn niebla (line 1)
      bote (round 1)
        1. Watch the opening scene
        2. Meet Lucho: learn bote (line 3)
      farero (round 2)
        1. Watch the opening scene: learn niebla (line 1)
        2. Meet Rosa
        3. Ask Rosa about niebla: learn farero ("mi compadre", line 6)
      cueva (round 3)
        1. Watch the opening scene: learn niebla (line 1)
        2. Meet Rosa
        3. Ask Rosa about niebla: learn farero ("mi compadre", line 6)
        4. Meet Lucho: learn bote (line 3)
        5. Ask Lucho about farero + bote: learn cueva (line 8)

    MEETING TRAILS (2)
      Lucho (round 1)
        1. Watch the opening scene
        2. Meet Lucho
      Rosa (round 1)
        1. Watch the opening scene
        2. Meet Rosa
    """
  expect_only_trails(input, expected)
}

test "a character's spellings make one group, and each step keeps its own" with scenarios {
  input = """
    Hay un [faro] y un [bote].
    > Doña Rosa: faro
    Toma la [llave].
    > Dona Rosa: bote
    Toma el [remo].
    > DOÑA  ROSA: llave + remo
    Abre la [cueva].
    """
  expected = """
    HINT TRAILS (5)
      faro (round 0)
        1. Watch the opening scene: learn faro (line 1)
      bote (round 0)
        1. Watch the opening scene: learn bote (line 1)
      llave (round 1)
        1. Watch the opening scene: learn faro (line 1)
        2. Ask Doña Rosa about faro: learn llave (line 3)
      remo (round 1)
        1. Watch the opening scene: learn bote (line 1)
        2. Ask Dona Rosa about bote: learn remo (line 5)
      cueva (round 2)
        1. Watch the opening scene: learn bote (line 1), faro (line 1)
        2. Ask Dona Rosa about bote: learn remo (line 5)
        3. Ask Doña Rosa about faro: learn llave (line 3)
        4. Ask DOÑA ROSA about llave + remo: learn cueva (line 7)
    """
  expect_only_trails(input, expected)
}

test "a meeting's trail is grouped too" with scenarios {
  input = """
    >> Rosa
    Mira el [faro].
    >> Lucho
    Mira el [bote].
    > Rosa: faro
    Toma la [llave].
    > Lucho: bote
    Toma el [remo].
    >> La Pincoya: remo + llave
    Te esperaba.
    """
  expected = """
    HINT TRAILS (4)
      faro (round 1)
        1. Watch the opening scene
        2. Meet Rosa: learn faro (line 2)
      bote (round 1)
        1. Watch the opening scene
        2. Meet Lucho: learn bote (line 4)
      llave (round 2)
        1. Watch the opening scene
        2. Meet Rosa: learn faro (line 2)
        3. Ask Rosa about faro: learn llave (line 6)
      remo (round 2)
        1. Watch the opening scene
        2. Meet Lucho: learn bote (line 4)
        3. Ask Lucho about bote: learn remo (line 8)

    MEETING TRAILS (3)
      Rosa (round 1)
        1. Watch the opening scene
        2. Meet Rosa
      Lucho (round 1)
        1. Watch the opening scene
        2. Meet Lucho
      La Pincoya (round 3)
        1. Watch the opening scene
        2. Meet Rosa: learn faro (line 2)
        3. Ask Rosa about faro: learn llave (line 6)
        4. Meet Lucho: learn bote (line 4)
        5. Ask Lucho about bote: learn remo (line 8)
        6. Meet La Pincoya, knowing remo + llave
    """
  expect_only_trails(input, expected)
}

test "a character's two meetings come together, in a script that has faults too" with scenarios {
  input = """
    Hay un [faro].
    >> Lucho: faro
    Mira la [niebla].
    >> Rosa
    > Rosa: faro
    Toma la [llave] del bote.
    >> lucho: llave + niebla
    Sube al [bote], con el [remo.
    > Lucho: remo
    Rema.
    """
  expected = """
    HINT TRAILS (4)
      faro (round 0)
        1. Watch the opening scene: learn faro (line 1)
      niebla (round 1)
        1. Watch the opening scene: learn faro (line 1)
        2. Meet Lucho, knowing faro: learn niebla (line 3)
      llave (round 2)
        1. Watch the opening scene: learn faro (line 1)
        2. Meet Rosa
        3. Ask Rosa about faro: learn llave (line 6)
      bote (round 3)
        1. Watch the opening scene: learn faro (line 1)
        2. Meet Rosa
        3. Ask Rosa about faro: learn llave (line 6)
        4. Meet Lucho, knowing faro: learn niebla (line 3)
        5. Meet lucho, knowing llave + niebla: learn bote (line 8)

    MEETING TRAILS (2)
      Lucho (round 1)
        1. Watch the opening scene: learn faro (line 1)
        2. Meet Lucho, knowing faro
      Rosa (round 1)
        1. Watch the opening scene
        2. Meet Rosa

    UNREACHABLE REPLIES (1)
      line 9: Ask Lucho about remo
        remo is never highlighted

    BROKEN HIGHLIGHTS (1)
      line 8, column 24: this [ is never closed

    PROBABLY FORGOTTEN HIGHLIGHTS (2)
      line 6: write [bote]? The player may not know it yet
      line 8: write [remo]? The player never learns it

    """
  expect_report(input, 1, expected)
}

test "a trail that wouldn't work with one visit each comes back to a character" with scenarios {
  input = """
    Mira el [faro].
    >> Rosa
    >> Lucho
    > Rosa: faro
    Toma la [llave].
    > Lucho: llave
    Toma el [remo].
    > Rosa: remo
    Abre la [cueva].
    """
  expected = """
      cueva (round 4)
        1. Watch the opening scene: learn faro (line 1)
        2. Meet Rosa
        3. Ask Rosa about faro: learn llave (line 5)
        4. Meet Lucho
        5. Ask Lucho about llave: learn remo (line 7)
        6. Ask Rosa about remo: learn cueva (line 9)
    """
  with_tool(() => {
    result = run_command("-", input: input)
    expect result.exit_code == 0
    expect section(result.stdout, "HINT TRAILS").last_items(7).join("\n") == expected
  })
}

test "no other order of the characters is tried, even if it would save coming back" with scenarios {
  input = """
    [faro]
    > Rosa: faro
    [llave]
    > Lucho: llave
    [remo]
    > Rosa: llave
    [mapa]
    > Pincoya: remo + mapa
    [cueva]

    """
  expected = """
    HINT TRAILS (5)
      faro (round 0)
        1. Watch the opening scene: learn faro (line 1)
      llave (round 1)
        1. Watch the opening scene: learn faro (line 1)
        2. Ask Rosa about faro: learn llave (line 3)
      remo (round 2)
        1. Watch the opening scene: learn faro (line 1)
        2. Ask Rosa about faro: learn llave (line 3)
        3. Ask Lucho about llave: learn remo (line 5)
      mapa (round 2)
        1. Watch the opening scene: learn faro (line 1)
        2. Ask Rosa about faro: learn llave (line 3)
        3. Ask Rosa about llave: learn mapa (line 7)
      cueva (round 3)
        1. Watch the opening scene: learn faro (line 1)
        2. Ask Rosa about faro: learn llave (line 3)
        3. Ask Lucho about llave: learn remo (line 5)
        4. Ask Rosa about llave: learn mapa (line 7)
        5. Ask Pincoya about remo + mapa: learn cueva (line 9)
    """
  expect_only_trails(input, expected)
}

test "replies that are heard together make one step" with scenarios {
  input = """
    [faro] y [niebla]
    > Rosa: faro
    [llave]
    > Rosa: niebla
    [mapa]
    > ROSA: faro
    [remo]
    > Lucho: remo + mapa + llave
    [cueva]
    """
  expected = """
    HINT TRAILS (6)
      faro (round 0)
        1. Watch the opening scene: learn faro (line 1)
      niebla (round 0)
        1. Watch the opening scene: learn niebla (line 1)
      llave (round 1)
        1. Watch the opening scene: learn faro (line 1)
        2. Ask Rosa about faro: learn llave (line 3)
      mapa (round 1)
        1. Watch the opening scene: learn niebla (line 1)
        2. Ask Rosa about niebla: learn mapa (line 5)
      remo (round 1)
        1. Watch the opening scene: learn faro (line 1)
        2. Ask ROSA about faro: learn remo (line 7)
      cueva (round 2)
        1. Watch the opening scene: learn faro (line 1), niebla (line 1)
        2. Ask Rosa about faro: learn remo (line 7), llave (line 3)
        3. Ask Rosa about niebla: learn mapa (line 5)
        4. Ask Lucho about remo + mapa + llave: learn cueva (line 9)
    """
  expect_only_trails(input, expected)
}

test "meetings that are heard together make one step" with scenarios {
  input = """
    >> Rosa
    [llave]
    >> Rosa
    [remo]
    > Rosa: llave + remo
    [cueva]
    """
  expected = """
    HINT TRAILS (3)
      llave (round 1)
        1. Watch the opening scene
        2. Meet Rosa: learn llave (line 2)
      remo (round 1)
        1. Watch the opening scene
        2. Meet Rosa: learn remo (line 4)
      cueva (round 2)
        1. Watch the opening scene
        2. Meet Rosa: learn llave (line 2), remo (line 4)
        3. Ask Rosa about llave + remo: learn cueva (line 6)

    MEETING TRAILS (1)
      Rosa (round 1)
        1. Watch the opening scene
        2. Meet Rosa
    """
  expect_only_trails(input, expected)
}

test "a step stands where the first of its replies does, even if the trail comes back"
    with scenarios {
  input = """
    [faro] y [bote]
    > Rosa: faro + bote
    [llave]
    > ROSA: bote + faro
    [remo]
    > Lucho: llave
    [mapa]
    > Rosa: remo + mapa
    [cueva]
    """
  expected = """
      cueva (round 3)
        1. Watch the opening scene: learn faro (line 1), bote (line 1)
        2. Ask Rosa about faro + bote: learn llave (line 3), remo (line 5)
        3. Ask Lucho about llave: learn mapa (line 7)
        4. Ask Rosa about remo + mapa: learn cueva (line 9)
    """
  with_tool(() => {
    result = run_command("-", input: input)
    expect section(result.stdout, "HINT TRAILS").last_items(5).join("\n") == expected
  })
}
