// These tests run the real main on a simulated machine. The examples in README.md are left to
// test/readme_examples.py.
import tasks
import server/scenarios { CommandResult, run_command, start_command }

const rooftop: [u8] = embed "../examples/rooftop.txt"

fn with_tool(scene: fn()) {
  scenarios.run(main, autostart: false, files: [("rooftop.txt", rooftop.utf8_lossy())], scene)
}

// Projects

// A take's name, and the rating and the framing that it starts with.
data Footage { name: Str, rating: Int, framing: Str }

const take_a = Footage { name: "a", rating: 9, framing: "wide" }
const take_b = Footage { name: "b", rating: 8, framing: "medium" }
const take_c = Footage { name: "c", rating: 6, framing: "full" }

// A project whose subjects are all in the middle of the picture. With the usual two takes, the
// first of `lines` is line 8.
fn song(
  fps: Str,
  length: Str,
  beats: Str,
  lines: Str = "",
  takes: [Footage] = [take_a, take_b],
) -> Text {
  var text = "fps {fps}\nlength {length}\nbeats {beats}\n"
  for Footage { name, rating, framing } in takes {
    text.add("take {name}\nat 0 rating {rating} framing {framing} subject 50 50\n")
  }

  text + lines
}

// The beats of a song that has one every second.
fn every_second(length: Int) -> Text { List.filled_by(length - 1, beat => "{beat + 1}").join(" ") }

// Two takes are pinned in turn, for a frame each.
fn song_of_shots(count: Int) -> Text {
  lines = List.filled_by(count, frame => {
    "beats {frame}f\npin {["a", "b"][frame % 2]} {frame}f {frame + 1}f"
  })

  song("24", "{count}f", "0", lines.join("\n"))
}

const three_shots = """
  fps 24
  length 9
  beats 3 6
  take a
  at 0 rating 10 framing wide subject 50 50
  at 3 rating 4
  take b
  at 0 rating 5 framing medium subject 50 50
  at 3 rating 10
  at 6 rating 5
  take c
  at 0 rating 6 framing full subject 40 50
  at 6 rating 10
  """

// Answers

fn refusal(exit_code: u8, message: Str) -> CommandResult {
  CommandResult { exit_code, stderr: "roughcut: {message}\n" }
}

// A CMX list, from each shot's times, take and alternatives.
fn cmx_list(events: [(Str, Str, Str)]) -> CommandResult {
  var stdout = "TITLE: ROUGH CUT\nFCM: NON-DROP FRAME\n"
  for index, (times, name, alternatives) in events {
    stdout.add("\n00{index + 1}  AX       V     C        {times} {times}\n")
    stdout.add("* FROM CLIP NAME: {name}\n* ALTERNATIVES: {alternatives}\n")
  }

  CommandResult { stdout }
}

fn one_shot_of_a(alternatives: Str) -> CommandResult {
  stdout = """
    shot      time  in  out  take  cut  footage  alternatives
       1  0:00.000   0  385  a       0      385  {alternatives}
    1 shot, 385 frames, cost 385

    """
  CommandResult { stdout }
}

// Input and output

test "it reads a file or standard input alike" with scenarios {
  with_tool(() => {
    stdout = run_command("rooftop.txt").stdout
    expect stdout.ends_with("\n6 shots, 384 frames, cost 584\n")
    expect run_command("", input: rooftop) == CommandResult { stdout }
  })
}

test "a line may be longer than the pieces that the file is read in" with scenarios {
  long_line = "beats" + " ".repeat(150_000) + "3.25\n"
  with_tool(() => {
    expect run_command("", input: concat([rooftop, long_line, "min-shot 17"])).stderr
      .contains("line 26: min-shot 17")
  })
}

test "standard input may arrive in pieces of any size" with scenarios {
  size = each(1, 2, 3, 7, 200)
  with_tool(() => {
    process = start_command("")
    for piece in rooftop.chunks(size) {
      process.type_bytes(piece)
      _ = tasks.sleep(1ms)
    }

    process.close_input()
    expect process.wait_for_exit(1m) == 0
    expect process.stdout() == run_command("rooftop.txt").stdout
  })
}

test "input that can't be used is refused" with scenarios {
  with_tool(() => {
    expect run_command("x") == refusal(2, "\"x\": no such file or folder")
    expect run_command("", input: [0xff]) == refusal(2, "the project isn't UTF-8 text")
    expect run_command("", input: "") == refusal(2, "there is no `fps` line")
    expect run_command("", input: "\nfps") == refusal(2, "line 2: expected `fps RATE`")
  })
}

test "a reader that goes away ends the tool with 141" with scenarios {
  with_tool(() => {
    process = start_command("rooftop.txt")
    process.close_output()
    expect process.wait_for_exit(1m) == 141
  })
}

// Comments

test "a comment that runs on past a line break is refused" with scenarios {
  line = each("# boom\runusable a 0 2\n", "at 1 rating 7 # soft\u{2028}pin b 0 2\n")
  with_tool(() => {
    expect run_command("", input: song("24", "4", "2", line))
      == refusal(2, "line 8: this comment has text after a line break that isn't a newline")
  })
}

test "a Windows file may have comments, and line breaks at their ends" with scenarios {
  input = song("24", "4", "2", "# boom\u{2028} \nunusable a 1.005 1.01 # flash\n")
  stdout = """
    shot      time  in  out  take  cut  footage  alternatives
       1  0:00.000   0   48  b       0       96  -
       2  0:02.000  48   96  a      20       48  -
    2 shots, 96 frames, cost 164

    """
  with_tool(() => {
    expect run_command("", input: input.replace("\n", "\r\n")) == CommandResult { stdout }
  })
}

// Alternatives

test "the number of alternatives can be chosen" with scenarios {
  with_tool(() => {
    expect run_command("rooftop.txt -a 1").stdout.contains("72  drums +138\n")
    expect run_command("rooftop.txt -a 0").stdout.contains("72  -\n")
    expect run_command("rooftop.txt -a -1").exit_code == 2
  })
}

test "an alternative is priced by its cuts too, under the later of two penalties" with scenarios {
  input = """
    fps 24
    length 8
    beats 4
    take a
    at 0 rating 10 framing wide subject 50 50
    take near
    at 0 rating 10 framing wide subject 60 60
    take moved
    at 0 rating 10 framing wide subject 60 61
    take face
    at 0 rating 10 framing close subject 50 50
    take hands
    at 0 rating 10 framing detail subject 55 50
    pin a 0 4
    unusable a 4 end
    penalty shift 9
    penalty shift 2
    """
  stdout = """
    shot      time  in  out  take   cut  footage  alternatives
       1  0:00.000   0   96  a        0        0  (pinned)
       2  0:04.000  96  192  moved   62        0  face +18, hands +88, near +198
    2 shots, 192 frames, cost 62

    """
  with_tool(() => {
    expect run_command("-a 4", input: input) == CommandResult { stdout }
  })
}

// Conflicts

test "a conflict of one line prints it, and no edit" with scenarios {
  with_tool(() => {
    expect run_command("", input: concat([rooftop, "min-shot 17"])) == refusal(1, """
      no edit that cuts on the beats can keep this line:
        line 25: min-shot 17 (408f)
      """)
  })
}

test "of two conflicts, one is reported" with scenarios {
  lines = "min-shot 1\npin a 4 4.5\npin b 5.5 6\nunusable a 0 1\nunusable b 0 1"
  with_tool(() => {
    expect run_command("", input: song("24", "8", "2 4 6", lines)) == refusal(1, """
      no edit that cuts on the beats can keep all of these lines:
        line 9: pin a 4 4.5 (96f to 108f)
        line 10: pin b 5.5 6 (132f to 144f)
      """)
  })
}

test "a conflict shows a maximum or a pace in frames" with scenarios {
  with_tool(() => {
    expect run_command("", input: song("24", "8", every_second(8), "max-shot 3\npin a 2 6"))
      == refusal(1, """
        no edit that cuts on the beats can keep all of these lines:
          line 8: max-shot 3 (72f)
          line 9: pin a 2 6 (48f to 144f)
        """)

    alone = song("24", "8", every_second(8), "unusable b 3 end\npace 4 6 1 2")
    expect run_command("", input: alone) == refusal(1, """
      no edit that cuts on the beats can keep all of these lines:
        line 8: unusable b 3 end (72f to 192f)
        line 9: pace 4 6 1 2 (96f to 144f, shots of 24f to 48f)
      """)
  })
}

// The song's end

test "a pin that runs to the song's length holds for the last frame" with scenarios {
  with_tool(() => {
    pinned = song("24", "16.01", "8 16.01", "pin a 0 16.01\nunusable a 16.01 20")
    expect run_command("", input: pinned) == one_shot_of_a("(pinned)")

    spoiled = song("24", "16.01", "8", "pin a 8 16.01\nunusable a 384f end")
    expect run_command("", input: spoiled) == refusal(1, """
      no edit that cuts on the beats can keep all of these lines:
        line 8: pin a 8 16.01 (192f to 385f)
        line 9: unusable a 384f end (384f to 385f)
      """)
  })
}

test "a section that runs to the song's length holds for the last frame" with scenarios {
  input = song("24", "8.01", "2 4 6", "pace 4 0:08.010 0 3")
  stdout = """
    shot      time   in  out  take  cut  footage  alternatives
       1  0:00.000    0   96  a       0       96  -
       2  0:04.000   96  144  b      20       96  -
       3  0:06.000  144  193  a      20       49  -
    3 shots, 193 frames, cost 281

    """
  with_tool(() => {
    expect run_command("", input: input) == CommandResult { stdout }
  })
}

test "a pin that starts at the song's length is empty" with scenarios {
  with_tool(() => {
    expect run_command("", input: song("24", "16.01", "8", "pin a 16.01 end", [take_a]))
      == refusal(2, "line 6: TO has to be at least a frame later than FROM")
  })
}

test "a beat at the song's length is no place to cut" with scenarios {
  lines = "at 16 rating 10\npenalty cut 0"
  input = song("24", "16.01", "8 0:16.010 16.02", lines, [take_a, Footage { ..take_b, rating: 0 }])
  with_tool(() => {
    expect run_command("", input: input) == one_shot_of_a("b +3455")
    expect run_command("", input: song("24", "16.01", "16.07"))
      == refusal(2, "line 3: the beat at 16.07 is after the song ends")
  })
}

test "a stretch that starts once the song is over keeps nothing out" with scenarios {
  with_tool(() => {
    both = song("24", "16.01", "8", "unusable a 16.01 20\nunusable b 0:16.010 20")
    expect run_command("", input: both) == one_shot_of_a("b +385")

    late = song(
      "24",
      "16.01",
      "8",
      "unusable a 17 end\nunusable a 16.01 end\nunusable a 16.01 16.02",
      [take_a],
    )
    expect run_command("", input: late) == one_shot_of_a("-")
  })
}

test "a stretch that starts any earlier spoils the last frame" with scenarios {
  from = each("16.009", "16.009999999999999999999")
  with_tool(() => {
    expect run_command("", input: song("24", "16.01", "8", "unusable a {from} 20", [take_a]))
      == refusal(1, """
        no edit that cuts on the beats can keep this line:
          line 6: unusable a {from} 20 (384f to 480f)
        """)
  })
}

test "a stretch or a pin above the song's length is refused" with scenarios {
  input = """
    fps 24
    take a
    at 0 rating 9 framing wide subject 50 50
    {each("unusable", "pin")} a 16.01 20
    length 16.01
    beats 8
    """
  with_tool(() => {
    expect run_command("", input: input)
      == refusal(2, "line 4: `length` has to come before this line")
  })
}

// Times that fall between frames

test "beats may be in any order, and two on one frame count as one" with scenarios {
  takes = [take_a, Footage { ..take_b, rating: 9 }, Footage { ..take_c, rating: 9 }]
  lines = "unusable a 0 1\nunusable b 7 end\nunusable c 7 end"
  input = song("24", "8", "6 2 4 2.01", lines, takes)
  stdout = """
    shot      time  in  out  take  cut  footage  alternatives
       1  0:00.000   0   48  b       0       48  c +0
       2  0:02.000  48  192  a      20      144  -
    2 shots, 192 frames, cost 212

    """
  with_tool(() => {
    expect run_command("", input: input) == CommandResult { stdout }
  })
}

test "a stretch that runs backward within a frame is refused" with scenarios {
  with_tool(() => {
    expect run_command("", input: song("24", "4", "2", "unusable a 1.01 1.005\n"))
      == refusal(2, "line 8: TO can't be before FROM")
  })
}

test "two `at` lines on one frame are refused" with scenarios {
  input = song("24", "8", "4", "at 1 rating 8\nat 1.02 rating 7\n", [take_a])
  with_tool(() => {
    expect run_command("", input: input)
      == refusal(2, "line 7: this has to be at least a frame later than the `at` before it")
  })
}

test "a stretch spills over a beat at its own time, but not at its frame, as README.md says"
    with scenarios {
  input = song("23.976", "60", "10 20 30 40 50", "unusable a 0 ")
  with_tool(() => {
    expect run_command("", input: input + "30").stdout.contains("0:39.998  959  1439  a")
    expect run_command("", input: input + "719f").stdout.contains("0:29.988  719  1439  a")
  })
}

test "a minimum that equals the gap between beats needs a frame of slack, as README.md says"
    with scenarios {
  input = song("25", "1", "0.5", "unusable a 0 13f\nunusable b 13f end\nmin-shot ")
  with_tool(() => {
    expect run_command("", input: input + "0.5").stderr.contains("min-shot 0.5 (13f)")
    expect run_command("", input: input + "12f").stdout.contains("\n2 shots")
  })
}

test "a pace's lengths round up, so that shots between beats fit" with scenarios {
  input = song("23.976", "8", every_second(8), "pace 0 8 2 2")
  stdout = """
    shot      time   in  out  take  cut  footage  alternatives
       1  0:00.000    0   48  b       0       96  -
       2  0:02.002   48   96  a      20       48  -
       3  0:04.004   96  144  b      20       96  -
       4  0:06.006  144  192  a      20       48  -
    4 shots, 192 frames, cost 348

    """
  with_tool(() => {
    expect run_command("", input: input) == CommandResult { stdout }
  })
}

test "the last shot may not be a frame over its longest, as README.md says" with scenarios {
  input = song("24", "16.01", "14.01", "pin b 14.01 end\nmax-shot 2 b")
  with_tool(() => {
    expect run_command("", input: input) == refusal(1, """
      no edit that cuts on the beats can keep all of these lines:
        line 8: pin b 14.01 end (336f to 385f)
        line 9: max-shot 2 b (48f)
      """)
  })
}

// Limits on the length of a shot

test "a take may have a minimum of its own" with scenarios {
  input = """
    fps 24
    length 8
    beats 1 2 3 4 5 6 7
    take a
    at 0 rating 9 framing wide subject 50 50
    take b
    at 0 rating 7 framing medium subject 50 50
    at 3 rating 10
    at 5 rating 6
    take c
    at 0 rating 5 framing full subject 50 50
    min-shot 1
    min-shot 3 b
    unusable a 4 4.5
    """
  stdout = """
    shot      time   in  out  take  cut  footage  alternatives
       1  0:00.000    0   48  a       0       48  c +192
       2  0:02.000   48  120  b      20       72  c +288
       3  0:05.000  120  192  a      20       72  c +288
    3 shots, 192 frames, cost 232

    """
  with_tool(() => {
    expect run_command("", input: input) == CommandResult { stdout }
  })
}

test "a maximum breaks up the best take" with scenarios {
  takes = [take_a, Footage { ..take_b, rating: 5 }]
  input = song("24", "10", every_second(10), "min-shot 2\nmax-shot 4", takes)
  stdout = """
    shot      time   in  out  take  cut  footage  alternatives
       1  0:00.000    0   96  a       0       96  -
       2  0:04.000   96  144  b      20      240  -
       3  0:06.000  144  240  a      20       96  -
    3 shots, 240 frames, cost 472

    """
  with_tool(() => {
    expect run_command("", input: input) == CommandResult { stdout }
  })
}

test "a take doesn't play on past a maximum, however dear the others are" with scenarios {
  takes = [Footage { ..take_a, rating: 10 }, Footage { ..take_b, rating: 0 }]
  input = song("50", "6:00", "2:00 4:00", "max-shot 2:00", takes)
  stdout = """
    shot      time     in    out  take  cut  footage  alternatives
       1  0:00.000      0   6000  a       0        0  -
       2  2:00.000   6000  12000  b      20    60000  -
       3  4:00.000  12000  18000  a      20        0  -
    3 shots, 18,000 frames, cost 60,040

    """
  with_tool(() => {
    expect run_command("", input: input) == CommandResult { stdout }
  })
}

test "a take may have a maximum of its own" with scenarios {
  zoom = Footage { name: "zoom", rating: 8, framing: "close" }
  lines = "at 4 rating 10\nmax-shot 1 zoom\nmax-shot 5"
  input = song("24", "8", every_second(8), lines, [take_a, Footage { ..take_b, rating: 7 }, zoom])
  stdout = """
    shot      time  in  out  take  cut  footage  alternatives
       1  0:00.000   0   48  a       0       48  -
       2  0:02.000  48   72  b      20       72  zoom +96
       3  0:03.000  72  192  a      20      120  -
    3 shots, 192 frames, cost 280

    """
  with_tool(() => {
    expect run_command("", input: input) == CommandResult { stdout }
  })
}

test "a maximum that's below a minimum keeps its take out" with scenarios {
  lines = "min-shot 2\nmax-shot 1 a\nmax-shot 6"
  input = song("24", "8", "2 4 6", lines, [take_a, take_b, take_c])
  stdout = """
    shot      time  in  out  take  cut  footage  alternatives
       1  0:00.000   0   48  c       0      192  -
       2  0:02.000  48  192  b      20      288  -
    2 shots, 192 frames, cost 500

    """
  with_tool(() => {
    expect run_command("", input: input) == CommandResult { stdout }
  })
}

test "each section has its own pace, and needn't lie on beats" with scenarios {
  lines = "pace 0 7.5 3 4\npace 7.5 end 0 2"
  input = song("24", "12", every_second(12), lines, [take_a, take_b, take_c])
  stdout = """
    shot      time   in  out  take  cut  footage  alternatives
       1  0:00.000    0   96  a       0       96  c +288
       2  0:04.000   96  168  b      20      144  c +144
       3  0:07.000  168  216  a      20       48  c +144
       4  0:09.000  216  240  b      20       48  c +48
       5  0:10.000  240  288  a      20       48  c +144
    5 shots, 288 frames, cost 464

    """
  with_tool(() => {
    expect run_command("", input: input) == CommandResult { stdout }
  })
}

test "a pace whose shortest is above its longest is refused" with scenarios {
  input = song("24", "8", "4", "pace 0 4 3 2", [take_a])
  with_tool(() => {
    expect run_command("", input: input) == refusal(2, "line 6: SHORTEST can't be above LONGEST")
  })
}

// The CMX list

test "--edl writes the same edit for a video editor" with scenarios {
  stdout = """
    TITLE: ROUGH CUT
    FCM: NON-DROP FRAME

    001  AX       V     C        00:00:00:00 00:00:02:00 00:00:00:00 00:00:02:00
    * FROM CLIP NAME: roof
    * ALTERNATIVES: (pinned)

    002  AX       V     C        00:00:02:00 00:00:06:00 00:00:02:00 00:00:06:00
    * FROM CLIP NAME: singer
    * ALTERNATIVES: singer-2 +104

    003  AX       V     C        00:00:06:00 00:00:07:12 00:00:06:00 00:00:07:12
    * FROM CLIP NAME: band
    * ALTERNATIVES: drums +138

    004  AX       V     C        00:00:07:12 00:00:09:00 00:00:07:12 00:00:09:00
    * FROM CLIP NAME: singer
    * ALTERNATIVES: singer-2 +48

    005  AX       V     C        00:00:09:00 00:00:12:00 00:00:09:00 00:00:12:00
    * FROM CLIP NAME: drums
    * ALTERNATIVES: band +124

    006  AX       V     C        00:00:12:00 00:00:16:00 00:00:12:00 00:00:16:00
    * FROM CLIP NAME: roof
    * ALTERNATIVES: singer-2 +201

    """
  with_tool(() => {
    expect run_command("--edl -a 1 rooftop.txt") == CommandResult { stdout }
  })
}

test "a timecode's second has the nearest whole number of frames, and a half goes up"
    with scenarios {
  with_tool(() => {
    expect run_command("--edl", input: song("3001/100", "4:00", "3:00", "unusable a 3:01 end"))
      == cmx_list([("00:00:00:00 00:03:00:02", "a", "-"), ("00:03:00:02 00:04:00:03", "b", "-")])
    expect run_command("--edl", input: song("25/2", "8", "4", "unusable a 5 end"))
      == cmx_list([("00:00:00:00 00:00:03:11", "a", "-"), ("00:00:03:11 00:00:07:09", "b", "-")])
  })
}

test "a CMX list of 1,000 shots is written whole, with a warning" with scenarios {
  with_tool(() => {
    listed = run_command("--edl", input: song_of_shots(1000))
    expect listed.exit_code == 0
    expect listed.stdout.contains("\n1000  AX       V     C        00:00:41:15 00:00:41:16 ")
    expect listed.stderr
      == "roughcut: warning: the list has 1,000 shots, "
        + "and CMX 3600 allows 999, so a video editor may refuse it\n"
  })
}

test "there's no warning for a CMX list of 999 shots, nor for a longer table" with scenarios {
  with_tool(() => {
    listed = run_command("--edl", input: song_of_shots(999))
    expect listed.stdout.contains("\n999  AX") and (listed.exit_code, listed.stderr) == (0, "")

    shown = run_command("", input: song_of_shots(1000))
    expect shown.stdout.contains("\n1,000 shots") and (shown.exit_code, shown.stderr) == (0, "")
  })
}

// The lead

test "--lead puts each cut before its beat, and --lead 0 on it" with scenarios {
  with_tool(() => {
    expect run_command("--edl --lead 2", input: three_shots) == cmx_list([
      ("00:00:00:00 00:00:02:22", "a", "c +298"),
      ("00:00:02:22 00:00:05:22", "b", "-"),
      ("00:00:05:22 00:00:09:00", "c", "a +422"),
    ])
    expect run_command("--edl --lead 0", input: three_shots) == cmx_list([
      ("00:00:00:00 00:00:03:00", "a", "c +298"),
      ("00:00:03:00 00:00:06:00", "b", "-"),
      ("00:00:06:00 00:00:09:00", "c", "a +422"),
    ])
  })
}

test "a lead is in frames at any frame rate" with scenarios {
  input = """
    fps 29.97
    length 2000f
    beats 900f 1805f
    take a
    at 0 rating 9 framing medium subject 50 50
    at 1805f rating 2
    take b
    at 0 rating 7 framing close subject 45 40
    """
  with_tool(() => {
    expect run_command("--edl --lead 12", input: input)
      == cmx_list([("00:00:00:00 00:00:59:23", "a", "-"), ("00:00:59:23 00:01:06:20", "b", "-")])
  })
}

test "an edit of one shot has nothing to move" with scenarios {
  input = song("25", "4.01", "1 2 3 end")
  with_tool(() => {
    expect run_command("--edl --lead 3", input: input)
      == cmx_list([("00:00:00:00 00:00:04:01", "a", "b +101")])
  })
}

test "rules that aren't in its way leave a lead whole" with scenarios {
  input = """
    fps 25
    length 8
    beats 2 4 6
    take a
    at 0 rating 10 framing wide subject 50 50
    take b
    at 0 rating 9 framing medium subject 50 50
    at 4 rating 8
    take c
    at 0 rating 6 framing full subject 40 50
    take d
    at 0 rating 5 framing full subject 60 50
    pin a 0.5 1
    unusable a 2.5 3
    min-shot 1
    max-shot 5
    """
  with_tool(() => {
    expect run_command("--edl --lead 1 -a 1", input: input) == cmx_list([
      ("00:00:00:00 00:00:01:24", "a", "(pinned)"),
      ("00:00:01:24 00:00:03:24", "b", "c +170"),
      ("00:00:03:24 00:00:08:00", "a", "c +410"),
    ])
  })
}

test "a lead that a pin holds back has a warning, and changes only the times" with scenarios {
  with_tool(() => {
    on_beats = run_command("--edl -a 1 rooftop.txt")
    moved = run_command("--edl --lead 2 -a 1 rooftop.txt")
    expect moved.exit_code == 0
    expect moved.stderr == "roughcut: warning: the cut into shot 2 got 0f of its 2f lead\n"
    expect moved.stdout.lines().map(line => line.cut_text(" 00:").0)
      == on_beats.stdout.lines().map(line => line.cut_text(" 00:").0)
  })
}

test "a lead that moves no cut leaves the list as it was, and warns of each" with scenarios {
  input = song("24", "12", "2 4 6 8 10", "max-shot 2")
  stderr = """
    roughcut: warning: the cut into shot 2 got 0f of its 2f lead
    roughcut: warning: the cut into shot 3 got 0f of its 2f lead
    roughcut: warning: the cut into shot 4 got 0f of its 2f lead
    roughcut: warning: the cut into shot 5 got 0f of its 2f lead
    roughcut: warning: the cut into shot 6 got 0f of its 2f lead

    """
  with_tool(() => {
    on_beats = cmx_list([
      ("00:00:00:00 00:00:02:00", "b", "-"),
      ("00:00:02:00 00:00:04:00", "a", "-"),
      ("00:00:04:00 00:00:06:00", "b", "-"),
      ("00:00:06:00 00:00:08:00", "a", "-"),
      ("00:00:08:00 00:00:10:00", "b", "-"),
      ("00:00:10:00 00:00:12:00", "a", "-"),
    ])
    expect run_command("--edl", input: input) == on_beats
    expect run_command("--edl --lead 2", input: input) == CommandResult { ..on_beats, stderr }
  })
}

test "a cut that gets part of its lead has a warning, and one that gets it all has none"
    with scenarios {
  input = song("24", "6", "2 4", "unusable a 2 95f\nunusable b 5 end")
  stderr = "roughcut: warning: the cut into shot 3 got 1f of its 3f lead\n"
  with_tool(() => {
    listed = cmx_list([
      ("00:00:00:00 00:00:01:21", "a", "-"),
      ("00:00:01:21 00:00:03:23", "b", "-"),
      ("00:00:03:23 00:00:06:00", "a", "-"),
    ])
    expect run_command("--edl --lead 3", input: input) == CommandResult { ..listed, stderr }
  })
}

test "an alternative holds a cut back only if it's listed" with scenarios {
  input = "{three_shots}\nunusable a 5 143f"
  stderr = "roughcut: warning: the cut into shot 3 got 1f of its 2f lead\n"
  with_tool(() => {
    listed = cmx_list([
      ("00:00:00:00 00:00:02:22", "a", "c +298"),
      ("00:00:02:22 00:00:05:23", "b", "-"),
      ("00:00:05:23 00:00:09:00", "c", "a +422"),
    ])
    expect run_command("--edl --lead 2", input: input) == CommandResult { ..listed, stderr }
    expect run_command("--edl --lead 2 -a 0", input: input).stdout
      .ends_with("00:00:05:22 00:00:09:00\n* FROM CLIP NAME: c\n* ALTERNATIVES: -\n")
  })
}

test "a lead has to be from 0 to 12 frames, and needs --edl" with scenarios {
  arguments = each(
    "--lead 2",
    "--lead 0",
    "--edl --lead 13",
    "--edl --lead -1",
    "--edl --lead 1.5",
    "--edl --lead 2f",
    "--edl --lead 99999999999999999999",
    "--edl --lead=",
    "--edl --lead",
  )
  with_tool(() => {
    refused = run_command(arguments, input: three_shots)
    expect (refused.exit_code, refused.stdout) == (2, "") and refused.stderr.contains("--lead")
  })
}
