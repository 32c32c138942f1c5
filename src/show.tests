// Asks `show` about passes. Its strikes and blocks are tested with those.
import server/scenarios { CommandResult, read_file_bytes, run_command, wait }
import ./scenes { at_the_resort, lock_bucket_of, make_memory, split_odds_from_evens }

with scenarios

test "show says what a lane would, and admits nobody" {
  at_the_resort(() => {
    split_odds_from_evens(first: 0, count: 40)
    before = read_file_bytes("memory")
    expect run_command("show memory 7").stdout.starts_with("7 can't ride: went through lane 1,")
    expect run_command("show memory 77")
      == CommandResult { stdout: "77 can ride: no recent passage\n" }
    wait(30m)
    expect run_command("show memory 7").stdout == "7 can ride: last went through lane 1, 30m ago\n"
    expect read_file_bytes("memory") == before
  })
}

test "show gives up on a bucket that stays locked" {
  at_the_resort(() => {
    make_memory()
    _lock = lock_bucket_of(7)
    expect run_command("show memory 7") == CommandResult {
      exit_code: 1,
      stderr: "liftgate: a lane is keeping part of the memory locked\n",
    }
  })
}
