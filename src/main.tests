// The command line, and the file that it names.
import file_details
import server/scenarios { CommandResult, read_file_bytes, run_command, write_file }
import ./scenes { at_the_resort, feed, headlines, lane_command, rides }

with scenarios

test "a lane doesn't start on a wrong file or option" {
  at_the_resort(() => {
    write_file("memory", "season tickets")
    expect run_command(lane_command(1))
      == CommandResult { exit_code: 1, stderr: "liftgate: that file isn't a liftgate memory\n" }
    expect run_command("lane other --number 1 --ride 0s --descent 4m").exit_code == 2
    expect run_command("lane other --number 0 --ride 6m --descent 4m").exit_code == 2
  })
}

test "a lane whose number is over 9999 makes no memory" {
  at_the_resort(() => {
    expect run_command(lane_command(10000)).exit_code == 2
    expect read_file_bytes("memory") is none
  })
}

test "a lane follows a symbolic link to the memory, but doesn't make its missing target" {
  at_the_resort(() => {
    file_details.make_symlink("memory", "link")
    on_link = lane_command(2).replace("memory", "link")
    expect run_command(on_link)
      == CommandResult { exit_code: 1, stderr: "liftgate: \"link\": no such file or folder\n" }
    expect read_file_bytes("memory") is none

    expect feed(1, rides([7])) == ["OPEN 7", "PASSED 7"]
    output = run_command(on_link, input: "7\n").stdout
    expect headlines(output) == ["STOP 7"] and output.ends_with(" (1 strike)\n")
  })
}

test "the help shows forget" {
  at_the_resort(() => {
    expect run_command("--help").stdout.contains("\n  forget MEMORY PASS ")
  })
}
