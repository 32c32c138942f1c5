// The command line, and the file that it names.
import server/scenarios { CommandResult, run_command, write_file }
import ./scenes { at_the_resort, lane_command }

with scenarios

test "a lane doesn't start on a wrong file or option" {
  at_the_resort(() => {
    write_file("memory", "season tickets")
    expect run_command(lane_command(1))
      == CommandResult { exit_code: 1, stderr: "liftgate: that file isn't a liftgate memory\n" }
    expect run_command("lane other --number 1 --ride 0s --descent 4m").exit_code == 2
    expect run_command("lane other --number 0 --ride 6m --descent 4m").exit_code == 2
  })
}

test "the help shows forget" {
  at_the_resort(() => {
    expect run_command("--help").stdout.contains("\n  forget MEMORY PASS ")
  })
}
