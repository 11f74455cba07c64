// The crew's own cases of marks and of bad chunks, run through the real main.
import server/scenarios
import ./kit/listings { chunk, frame_lines, still, too_dark }
import ./kit/tool { answer, passing_with, redoing, refusal }

test "an approval passes lightning, but no missing or stale frame, and no later render"
    with scenarios {
  lines = """
    shot storm 1-14 version 7
    approve storm 4 2027-01-08T09:00:00Z
    approve storm 7-12 2027-01-08T09:00:00Z
    frame storm 11 ash 7 2027-01-08T09:01:00Z 0,0/0,0

    """
  input = lines
    + frame_lines("storm", chunk(1, 6), n => if n == 4 { "190,231/170,150" } else { still(n) })
    + frame_lines("storm", [8], still, version: 6)
    + frame_lines("storm", chunk(9, 14), still)
  expect answer("", input) == redoing("""
    Redo 3 of 14 frames:
      storm  7-8  1 missing, 1 stale
      storm  11   black

    """)
}

test "rejected frames are nobody's neighbor, and count against their machine" with scenarios {
  input = "shot dock 1-12\nreject dock 1-8 2027-01-08T10:00:00+01:00\n"
    + frame_lines("dock", chunk(1, 8), too_dark, "elm")
    + frame_lines("dock", chunk(9, 12), still)
    + "frame dock 8 ash 7 2027-01-08T10:00:00Z 120,162/100,80\n"
  expect answer("--explain", input) == redoing("""
    Redo 7 of 12 frames:
      dock  1-7  rejected

    Faulty frames:
      dock  1  elm  2027-01-08T01:01:00Z  rejected at 2027-01-08T09:00:00Z
      dock  2  elm  2027-01-08T01:02:00Z  rejected at 2027-01-08T09:00:00Z
      dock  3  elm  2027-01-08T01:03:00Z  rejected at 2027-01-08T09:00:00Z
      dock  4  elm  2027-01-08T01:04:00Z  rejected at 2027-01-08T09:00:00Z
      dock  5  elm  2027-01-08T01:05:00Z  rejected at 2027-01-08T09:00:00Z
      dock  6  elm  2027-01-08T01:06:00Z  rejected at 2027-01-08T09:00:00Z
      dock  7  elm  2027-01-08T01:07:00Z  rejected at 2027-01-08T09:00:00Z

    Suspect machines:
      elm  7 of 7 faulty, against 0 of 5 by the others on 1 shared shot
             dock: 7 of 7 faulty, against 0 of 5 by the others

    """)
}

test "the latest mark decides, and a rejection wins a tie" with scenarios {
  lines = """
    shot dock 1-12
    approve dock 3-4 2027-01-08T09:10:00Z
    reject dock 2-5 2027-01-08T09:00:00Z
    reject dock 4 2027-01-08T09:20:00Z
    reject dock 7 2027-01-08T09:00:00Z
    approve dock 7 2027-01-08T09:00:00Z
    reject dock 10-12 2027-01-08T01:11:00Z

    """
  expect answer("--ranges", lines + frame_lines("dock", chunk(1, 12), still))
    == redoing("dock 2,4-5,7,10-11\n")
}

test "a lasting change is no longer worth a look once both its frames are approved" with scenarios {
  var input = "shot dock 1-12\ncut dock 7\n"
    + frame_lines("dock", chunk(1, 3), still)
    + frame_lines("dock", chunk(4, 6), still, "oak")
    + frame_lines("dock", chunk(7, 12), too_dark, "elm")
  for shot in ["lamp", "dawn"] {
    input.add("shot {shot} 1-54\n")
    input.add(
      frame_lines(shot, chunk(1, 27), too_dark) + frame_lines(shot, chunk(28, 54), still, "oak")
    )
  }

  input.add("approve dawn 27-28 2027-01-08T09:00:00Z\n")
  input.add(
    each(
      "",
      "approve lamp 1-27 2027-01-08T09:00:00Z",
      "approve lamp 28-54 2027-01-08T09:00:00Z",
      "approve lamp 27-28 2027-01-08T01:27:00Z",
    )
  )
  expect answer("", input) == passing_with("""
    Checked 120 frames. Nothing to redo.

    Worth a look:
      lamp  a lasting change between frames 27 and 28: is it a cut?

    """)
}

test "nor is a still picture, once each frame that shows it is approved" with scenarios {
  input = """
    shot a 1-8
    approve a 1-2 2027-01-08T09:00:00Z
    reject a 5 2027-01-08T09:00:00Z
    approve a 8 2027-01-08T09:00:00Z

    """
    + frame_lines("a", chunk(1, 5), n => if n == 3 { "0" } else { "90" })
    + frame_lines("a", chunk(7, 8), _ => "90")
  redo = "Redo 3 of 8 frames:\n  a  3    black\n  a  5-6  1 missing, 1 rejected\n"
  doubt = "\nWorth a look:\n  a  one picture from frame 1 to 8: is it a hold?\n"
  (has_4, has_7) = (each(false, true), each(false, true))
  marks = [(4, has_4), (7, has_7)].map(((number, has)) => if has {
    "approve a {number} 2027-01-08T09:00:00Z\n"
  } else {
    ""
  })

  expect answer("", input + marks.join(""))
    == redoing(if has_4 and has_7 { redo } else { redo + doubt })
}

test "distrust covers a machine's hours in every shot, unless a frame is marked or stale"
    with scenarios {
  lines = """
    distrust elm 2027-01-08T01:03:00Z 2027-01-08T01:07:00Z
    distrust fir 2027-01-08T00:00:00Z 2027-01-08T10:00:00Z
    shot dock 1-14 version 7
    approve dock 5 2027-01-08T09:00:00Z
    shot pier 1-6 version 7

    """
  input = lines
    + frame_lines("dock", chunk(1, 8), still, "elm")
    + frame_lines("dock", chunk(9, 14), still)
    + frame_lines("pier", chunk(1, 3), still)
    + frame_lines("pier", [4], still, "elm", version: 6)
    + frame_lines("pier", [5], still, "elm")
    + frame_lines("pier", [6], still)
  expect answer("--explain", input) == redoing("""
    Redo 6 of 20 frames:
      dock  3-4  distrusted
      dock  6-7  distrusted
      pier  4-5  1 stale, 1 distrusted

    Faulty frames:
      dock  3  elm  2027-01-08T01:03:00Z  made by a distrusted machine
      dock  4  elm  2027-01-08T01:04:00Z  made by a distrusted machine
      dock  6  elm  2027-01-08T01:06:00Z  made by a distrusted machine
      dock  7  elm  2027-01-08T01:07:00Z  made by a distrusted machine
      pier  4  elm  2027-01-08T01:04:00Z  made from version 6, not 7
      pier  5  elm  2027-01-08T01:05:00Z  made by a distrusted machine

    """)
}

test "distrust that ends before it begins is refused" with scenarios {
  lines = """
    shot dock 1-2
    approve dock 1-2 2027-01-08T09:00:00Z
    distrust elm 2027-01-08T02:00:00Z 2027-01-08T01:00:00Z

    """
  expect answer("", lines + frame_lines("dock", [1, 2], still))
    == refusal("line 3: the period ends before it begins")
}

test "a machine's dark chunk is redone at a shot's end, however long it is" with scenarios {
  input = "shot dock 1-60\n"
    + frame_lines("dock", chunk(1, 15), still)
    + frame_lines("dock", chunk(16, 32), still, "oak")
    + frame_lines("dock", chunk(33, 60), too_dark, "elm")
  expect answer("", input) == redoing("""
    Redo 28 of 60 frames:
      dock  33-60  flicker

    Suspect machines:
      elm  28 of 28 faulty, against 0 of 32 by the others on 1 shared shot

    """)
}

test "a machine that made most of a shot is the odd one, though there's a black frame elsewhere"
    with scenarios {
  input = "shot dock 1-32\n"
    + frame_lines("dock", chunk(1, 4), still)
    + frame_lines("dock", chunk(5, 24), too_dark, "elm")
    + frame_lines("dock", chunk(25, 28), still, "oak")
    + frame_lines("dock", chunk(29, 32), n => if n == 29 { "0,0/0,0" } else { still(n) }, "yew")
  expect answer("", input) == redoing("""
    Redo 21 of 32 frames:
      dock  5-24  flicker
      dock  29    black

    Suspect machines:
      elm  20 of 20 faulty, against 1 of 12 by the others on 1 shared shot

    """)
}
