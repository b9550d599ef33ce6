// These tests run the real main on a simulated machine.
import server/scenarios { CommandResult, run_command }

fn with_tool(scene: fn()) { scenarios.run(main, autostart: false, scene) }

const short_run: [u8] = [0xF7, 'T', 'A', 'G', 0x80, 0x50, 0, 0, 4, 0x20, 0, 0, 9]

test "dump prints full times" with scenarios {
  with_tool(() => {
    expect run_command("dump -", input: short_run)
      == CommandResult { stdout: "268435460 click 1\n268435465 end\n" }
  })
}

test "dump prints what comes before the damage, and fails" with scenarios {
  with_tool(() => {
    expect run_command("dump -", input: short_run[..11]) == CommandResult {
      exit_code: 1,
      stdout: "268435460 click 1\n",
      stderr: "tagmatch: -: byte 9: the stream stops before its end record\n",
    }
  })
}

test "a missing file is reported" with scenarios {
  with_tool(() => {
    expect run_command("dump x")
      == CommandResult { exit_code: 2, stderr: "tagmatch: x: no such file or folder\n" }
  })
}
