// Runs `check` and `suspects` on memories that are sound, damaged, locked or being split.
import sim
import tasks
import server/scenarios { CommandResult, read_file_bytes, run_command, wait, write_file }
import ./passes { Record }
import ./scenes {
  at_the_resort, even_passes_page, feed, fill_bucket_with_blocks, lane_command, lift_command,
  lock_bucket_of, odd_passes_page, rides, split_odds_from_evens, staff,
}

with scenarios

// Passes 0 to 39 have gone through.
fn after_one_split(scene: fn()) {
  at_the_resort(() => {
    split_odds_from_evens(first: 0, count: 40)
    scene()
  })
}

fn overwrite(offset: Int, bytes: [u8]) {
  var contents = read_file_bytes("memory") else panic("a lane has made it")
  for index, byte in bytes { contents[offset + index] = byte }
  write_file("memory", contents)
}

test "check counts the passes that have ridden, and their buckets" {
  after_one_split(() => {
    _ = feed(1, "77\ncancel\n")
    expect run_command("check memory")
      == CommandResult { stdout: "40 passes with a passage, in 2 buckets, at most 1 split deep\n" }
  })
}

test "check names a bucket that stays locked, and counts the others" {
  at_the_resort(() => {
    split_odds_from_evens()
    _lock = lock_bucket_of(8)
    expect run_command("check memory").stdout.lines() == [
      "16 passes with a passage, in 1 bucket, at most 1 split deep",
      "page {even_passes_page} is locked, so it wasn't checked",
    ]
  })
}

test "a damaged bucket is reported, opens no gate, and leaves the other buckets working" {
  after_one_split(() => {
    overwrite(layout.slot_offset(even_passes_page, 8), List.filled(layout.cell_size, u8(0)))
    expect run_command("check memory") == CommandResult {
      exit_code: 1,
      stdout: "20 passes with a passage, in 1 bucket, at most 1 split deep\npage {even_passes_page} of the memory is damaged\n",
    }

    lane = run_command(lane_command(2), input: "8\n77\nturned\n")
    expect scenes.headlines(lane.stdout) == ["FAULT 8", "OPEN 77", "PASSED 77"]
    expect lane.stdout.contains(
      "the gate stays shut. Call for help: page {even_passes_page} of the memory is damaged"
    )
    expect lane.exit_code == 1
  })
}

test "check finds a record that's in the wrong bucket, or there twice" {
  after_one_split(() => {
    pass = each(77, 8)
    overwrite(
      layout.slot_offset(even_passes_page, 29),
      layout.encode_slot(even_passes_page, 29, Record { pass }),
    )
    expect run_command("check memory").stdout.lines()[1]
      == "page {even_passes_page} has a record of pass {pass} that no lane would find"
  })
}

test "suspects lists the most strikes first, and then the lowest number, and only reads" {
  after_one_split(() => {
    wait(10m)
    rounds: List<List<Int>> = [[10, 9, 30], [30]]
    for cheats in rounds {
      for pass in cheats {
        _ = run_command(lift_command(1s), input: rides([pass]))
        expect feed(2, "{pass}\n") == ["STOP {pass}"]
      }

      wait(3s)
    }

    _ = staff("block memory 5")
    before = read_file_bytes("memory")
    expect staff("suspects memory")
      == ["30: 2 strikes", "9: 1 strike", "10: 1 strike", "5: 0 strikes, blocked"]
    expect read_file_bytes("memory") == before
  })
}

test "suspects lists the rest if a bucket is damaged or stays locked" {
  after_one_split(() => {
    for pass in [6, 7] { _ = staff("block memory {pass}") }
    (page, hidden, other) = each((even_passes_page, 6, 7), (odd_passes_page, 7, 6))
    is_locked = each(false, true)
    _lock = if is_locked { lock_bucket_of(hidden) } else { none }
    if not is_locked {
      overwrite(layout.slot_offset(page, 8), List.filled(layout.cell_size, u8(0)))
    }

    problem = if is_locked { "is locked, so it wasn't checked" } else { "of the memory is damaged" }
    expect run_command("suspects memory") == CommandResult {
      exit_code: 1,
      stdout: "{other}: 0 strikes, blocked\n",
      stderr: "liftgate: page {page} {problem}\n",
    }
  })
}

test "suspects doesn't list a record that no lane would find" {
  after_one_split(() => {
    pass = each(7, 8)
    _ = staff("block memory {pass}")
    overwrite(
      layout.slot_offset(even_passes_page, 29),
      layout.encode_slot(even_passes_page, 29, Record { pass, is_blocked: true }),
    )
    listed = run_command("suspects memory")
    expect listed.stdout == "{pass}: 0 strikes, blocked\n" and listed.exit_code == 1
  })
}

test "suspects lists each pass once, at every moment of a split" {
  set_time_limit(120s)
  at_the_resort(() => {
    fill_bucket_with_blocks()
    sim.set_max_delay(100ms)  // It rightly gives up on a lane that's paused for 2 seconds.
    (_, listed) = simulate(
      only: [],
      () => tasks.all(() => feed(1, rides([40])), () => staff("suspects memory")),
    )
    expect listed == List.filled_by(31, pass => "{pass}: 0 strikes, blocked")
  })
}
