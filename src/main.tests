// These tests run the real main on a simulated machine.
import server/scenarios { CommandResult, run_command }

// One task scans ten distant pages.
const small = """
  ticks 4
  node a cores 1 pages 10 distances 100 300
  node b cores 0 pages 10 distances 300 100
  region table pages 10 on b
  task reader on a
    touch table 1000 scan
  """

fn with_tool(scene: fn()) {
  scenarios.run(main, autostart: false, files: [("small", small)], scene)
}

test "a report, worked by hand" with scenarios {
  expected = """
    2 nodes, 1 task, 10 pages, 4 ticks, 4,000 accesses

                           left alone
    distant accesses            4,000
    share of all accesses      100.0%
    accessing memory (ms)       1.200

    """
  with_tool(() => {
    expect run_command("small") == CommandResult { stdout: expected }
    expect run_command("-", input: small) == CommandResult { stdout: expected }
  })
}

test "each mistake has its message and exit code" with scenarios {
  with_tool(() => {
    expect run_command("-", input: "ticks 1\ntask t")
      == CommandResult { exit_code: 1, stderr: "numasim: line 2: expected: task NAME on NODE\n" }
    expect run_command("-", input: "")
      == CommandResult { exit_code: 1, stderr: "numasim: there's no ticks line\n" }
    expect run_command("x")
      == CommandResult { exit_code: 2, stderr: "numasim: \"x\": no such file or folder\n" }
    expect run_command("small --seed x").exit_code == 2
    scenarios.write_file("binary", [u8(255)])
    expect run_command("binary")
      == CommandResult { exit_code: 1, stderr: "numasim: the scenario isn't UTF-8\n" }
  })
}
