// These tests run the real main on a simulated machine.
import server/scenarios { CommandResult, run_command }
import ./commands { with_files }
import ./helpers { encode, run_of }

// On A's clock, B's clicks are at 1.5, 3.5 and 9 ns, and it loses the time from 5 to 7 ns.
const a_stream =
  encode(run_of([(1000, :click(0)), (1000, :click(1)), (4000, :click(2)), (3000, :click(3))], 999))

const b_stream = encode(
  run_of(
    [(21_500, :click(1)), (2000, :click(1)), (1500, :toggle), (2000, :toggle), (2000, :click(2))],
    2999,
  )
)

fn with_tool(scene: fn()) { with_files(a_stream, b_stream, scene) }

const short_run: [u8] = [0xF7, 'T', 'A', 'G', 0x80, 0x50, 0, 0, 4, 0x20, 0, 0, 9]

test "dump prints full times" with scenarios {
  with_tool(() => {
    expect run_command("dump -", input: short_run)
      == CommandResult { stdout: "268435460 click 1\n268435465 end\n" }
  })
}

test "dump prints what comes before the damage, and fails" with scenarios {
  with_tool(() => {
    expect run_command("dump -", input: short_run[..11]) == CommandResult {
      exit_code: 1,
      stdout: "268435460 click 1\n",
      stderr: "tagmatch: -: byte 9: the stream stops before its end record\n",
    }
  })
}

test "a missing file is reported" with scenarios {
  with_tool(() => {
    expect run_command("dump x")
      == CommandResult { exit_code: 2, stderr: "tagmatch: x: no such file or folder\n" }
  })
}

test "count prints pairs by detector, and the usable time" with scenarios {
  expected = """
    usable time: 0.000000008 s
    pairs: 2

    pairs  B0  B1  B2  B3
    A0      0   1   0   0
    A1      0   0   0   0
    A2      0   0   0   0
    A3      0   0   1   0

    station            run           lost  clicks  usable clicks
    A         0.00000001 s            0 s       4              3
    B        0.000000032 s  0.000000002 s       3              3

    """
  with_tool(() => {
    expect run_command("count a b --delay 20ns") == CommandResult { stdout: expected }
    expect run_command("count a - --delay 20ns", input: b_stream).stdout == expected
    expect run_command("count a b --delay 20ns --window 499ps").stdout.contains("pairs: 1\n")
    expect run_command("count b a --delay -20ns").stdout.contains("pairs: 2\n")
  })
}

test "count reports damage, and counts only what came before it" with scenarios {
  with_tool(() => {
    result = run_command("count a - --delay 20ns", input: b_stream[..14])
    expect result.exit_code == 1
    expect result.stderr == "tagmatch: -: byte 12: the stream stops before its end record\n"
    expect result.stdout.contains("usable time: 0.0000000035 s\npairs: 1\n")

    extra = run_command("count - b --delay 20ns", input: a_stream + [0x80])
    expect extra.exit_code == 1
    expect extra.stderr == "tagmatch: -: byte 24: there's more data after the end record\n"
  })
}

test "count refuses bad options" with scenarios {
  with_tool(() => {
    arguments = each(
      "- -",
      "a b --delay 5",
      "a b --window -1ns",
      "a b --bin 0ps",
      "a b --range 1s",
      "a b --every 0s",
    )
    result = run_command("count {arguments}")
    expect result.exit_code == 2 and result.stdout == ""
  })
}

test "count says so if it finds no delay" with scenarios {
  with_tool(() => {
    result = run_command("count a b")
    expect result.exit_code == 3 and result.stdout == ""
    expect result.stderr.starts_with("tagmatch: no delay within 1us of zero stands out.")
  })
}

test "damage is the exit code even if no delay is found" with scenarios {
  with_tool(() => {
    result = run_command("count a -", input: b_stream[..14])
    expect result.exit_code == 1 and result.stdout == ""
    expect result.stderr.contains("the stream stops before its end record\ntagmatch: no delay")
  })
}

test "count prints running totals" with scenarios {
  expected = """
    at 0.000000003 s: 1 pairs in 0.000000003 s usable
    at 0.000000006 s: 1 pairs in 0.000000005 s usable
    at 0.000000009 s: 1 pairs in 0.000000007 s usable
    at 0.000000012 s: 2 pairs in 0.000000008 s usable
    usable time:
    """
  with_tool(() => {
    expect run_command("count a b --delay 20ns --every 3ns").stdout.starts_with(expected)
  })
}

test "help goes to standard output" with scenarios {
  with_tool(() => {
    result = run_command(each("--help", "-h", "count --help", "dump -h", "simulate --help"))
    expect result.exit_code == 0 and result.stderr == ""
    expect result.stdout.starts_with("usage: tagmatch ") and result.stdout.ends_with("--help\n")
  })
}

test "simulate refuses a bad rate, and names its option" with scenarios {
  with_tool(() => {
    option = each("--drift", "--drift-to")
    result = run_command("simulate b {option} {each("auto", "101ppm", "5")}")
    expect result.exit_code == 2 and result.stdout == "" and result.stderr.contains("{option} ")
  })
}

test "the advice names the options that could help, and that may be given together" with scenarios {
  with_auto = "Try a wider --range or --drift-range, another --bin, or --offset"
  otherwise = "Try a wider --range, another --bin, --offset, --drift or --delay"
  (options, advice) = each(
    ("--drift auto", with_auto),
    ("--drift auto --bin 1ns", with_auto),
    ("", otherwise),
    ("--bin 1ns", otherwise),
    ("--drift 5ppm", otherwise),
  )
  with_files([], [], () => {
    result = run_command("count a b {options}")
    expect result.exit_code == 1 and result.stdout == ""
    expect result.stderr.ends_with("tagmatch: no delay within 1us of zero stands out. {advice}\n")
  })
}

test "dump refuses a file that isn't a stream, and an empty one" with scenarios {
  (name, problem) = each(("a", "begin"), ("-", "stops"))
  with_files("not a stream", [], () => {
    result = run_command("dump {name}", input: "")
    expect result.exit_code == 1 and result.stdout == "" and result.stderr.contains(problem)
  })
}

test "a refusal says what's wrong with the command line" with scenarios {
  (arguments, problem) = each(
    ("- -", "standard"),
    ("a b --bin 1ps --range 8000001ps", "--range"),
    ("a b --offset B2=1ns --offset B2=1ns", "twice"),
  )
  with_files([], [], () => {
    result = run_command("count {arguments}")
    expect result.exit_code == 2 and result.stdout == "" and result.stderr.contains(problem)
  })
}
