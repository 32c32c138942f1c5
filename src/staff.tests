// What all of the staff's commands do when they can't do their work.
import server/scenarios {
  CommandResult, read_file, read_file_bytes, run_command, set_disk_fault, start_command, wait,
  write_file,
}
import ./scenes { at_the_resort, feed, lock_bucket_of, rides, split_odds_from_evens, staff }

with scenarios

const changes: List<Text> = [
  "block memory 7", "unblock memory 7", "excuse memory 7", "forget memory 7",
]

fn failure(message: Str) -> CommandResult {
  CommandResult { exit_code: 1, stderr: "liftgate: {message}\n" }
}

test "none of the staff's commands makes a memory, or changes some other file" {
  at_the_resort(() => {
    command = each(changes + ["suspects memory", "check memory", "show memory 7"])
    expect run_command(command) == failure("\"memory\": no such file or folder")
    expect read_file_bytes("memory") is none
    write_file("memory", "season tickets")
    expect run_command(command) == failure("that file isn't a liftgate memory")
    expect read_file("memory") == "season tickets"
  })
}

test "block, unblock, excuse and forget each need a pass number" {
  at_the_resort(() => {
    command = each(changes).replace("7", each("x", "-7", "1000000000000000000"))
    expect run_command(command).exit_code == 2
  })
}

test "the staff's change isn't reported if it can't be saved" {
  at_the_resort(() => {
    _ = feed(1, rides([7]))
    command = each(changes)
    if command.starts_with("forget") { wait(10m) }  // It wouldn't try during the lap.
    set_disk_fault(:full)
    ran = run_command(command)
    expect ran.exit_code == 1 and ran.stdout == "" and ran.stderr.starts_with("liftgate: ")
  })
}

test "the staff's change gives up on its own bucket after 2 seconds, and waits for no other" {
  at_the_resort(() => {
    split_odds_from_evens()
    odds = lock_bucket_of(7)
    expect staff("block memory 8") == ["8 is blocked"]
    command = start_command(each(changes))
    expect command.wait_for_exit(1900ms) is none
    expect command.wait_for_exit(300ms) == 1 and command.stdout() == ""
    expect command.stderr() == "liftgate: a lane is keeping part of the memory locked\n"
    odds.unlock()
    expect feed(1, rides([7])) == ["OPEN 7", "PASSED 7"]
  })
}
