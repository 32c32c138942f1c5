// Real lanes give strikes to passes that are handed back.
import sim
import tasks
import server/scenarios { main_host, power_loss, run_command, set_disk_fault, wait }
import ./scenes {
  admit_and_cancel, at_the_resort, feed, headlines, patient_command, rides, send, staff, start_lane,
  stop_count, wait_for_start,
}

with scenarios

test "a passage earns one strike at any number of lanes, and none for a double read" {
  at_the_resort(() => {
    lanes = [start_lane(1), start_lane(2), start_lane(3)]
    expect send(lanes[0], "7\nturned", 2) == ["OPEN 7", "PASSED 7"]
    expect stop_count(lanes[0], 7) is none
    expect staff("suspects memory").is_empty()
    for index in [1, 1, 2] { expect stop_count(lanes[index], 7) == "1 strike" }

    said = lanes.map(lane => lane.stdout()).join("")
    time = said.cut_text("Good again at ").1 else panic("PASSED gives the time")
    expect said.count("Handed back? Good again at {time[..8]}") == 4
    power_loss()
    expect staff("show memory 7")[0].ends_with("{time[..8]} (1 strike)")
    expect staff("suspects memory") == ["7: 1 strike"]
  })
}

test "a passage's own lane gives a strike after 2 seconds, and show gives none" {
  at_the_resort(() => {
    _ = feed(1, rides([7]))
    wait(2s)
    expect not staff("show memory 7")[0].contains("strike")
    expect stop_count(start_lane(1), 7) == "1 strike"
  })
}

test "show always gives the count, and a lane only does with STOP" {
  at_the_resort(() => {
    _ = feed(1, rides([7]))
    lane = start_lane(2)
    expect stop_count(lane, 7) == "1 strike"
    wait(10m)
    _ = staff("block memory 7")
    expect staff("show memory 7")[0].ends_with("ticket office (1 strike)")
    expect send(lane, "7") == ["BLOCKED 7"]
    _ = staff("unblock memory 7")
    admit_and_cancel(lane, 7)
    expect staff("show memory 7")[0].ends_with("ago (1 strike)")
    expect send(lane, "7\nturned", 2) == ["OPEN 7", "PASSED 7"]
    expect lane.stdout().count("strike") == 1
    expect stop_count(lane, 7) == "1 strike"  // This is a double read.
  })
}

test "strikes lapse for good a day after the latest lap, and another lap in time keeps them" {
  at_the_resort(() => {
    (first, second) = (start_lane(1), start_lane(2))
    expect send(first, "7\nturned", 2) == ["OPEN 7", "PASSED 7"]
    expect stop_count(second, 7) == "1 strike"
    rides_in_time = each(false, true)
    wait(24h + 5m, jumps: 4)
    if rides_in_time { _ = feed(1, rides([7])) }
    wait(5m - 1s)
    expect staff("suspects memory") == ["7: 1 strike"]
    wait(1s)
    expect staff("suspects memory").is_empty() == not rides_in_time
    if not rides_in_time { _ = feed(1, rides([7])) }
    wait(1m)
    expect stop_count(second, 7) == if rides_in_time { "2 strikes" } else { "1 strike" }
  })
}

test "a strike that can't be saved still gets one STOP, and the next STOP earns it" {
  at_the_resort(() => {
    _ = feed(1, rides([7]))
    lane = start_lane(2)
    wait_for_start(lane)
    set_disk_fault(:full)
    expect stop_count(lane, 7) == "strike may not be saved"
    set_disk_fault(:ok)
    expect stop_count(lane, 7) == "1 strike"
    lane.close_input()
    expect lane.wait_for_exit(1s) == 1
    expect headlines(lane.stdout())[1..] == ["STOP 7", "STOP 7"]
  })
}

test "a turn that's saved again after a failed sync earns no second strike" {
  at_the_resort(() => {
    (first, second) = (start_lane(1), start_lane(2))
    expect send(first, "7") == ["OPEN 7"]
    main_host().edit_disk(disk => { disk.failing_syncs = 1000 })
    expect send(first, "turned") == ["FAULT 7"]
    first.signal(:stop)
    main_host().edit_disk(disk => { disk.failing_syncs = 0 })
    expect stop_count(second, 7) == "1 strike"
    first.signal(:cont)
    wait(1s)
    expect headlines(first.stdout()).last() == "PASSED 7"
    expect stop_count(second, 7) == "1 strike"
  })
}

fn show_patiently(number: Int, input: Str) -> Text {
  run_command(patient_command(number), input: input).stdout
}

test "three lanes that stop a pass together give it one strike" {
  at_the_resort(() => {
    _ = show_patiently(9, rides([7]))
    may_fall_behind = each(false, true)
    if not may_fall_behind { sim.set_max_delay(10ms) }
    said = simulate(only: [], () => tasks.map_index(3, lane => show_patiently(1 + lane, "7\n")))
    for line in said {
      is_spared = may_fall_behind and line.contains("STOP 7") and not line.contains("strike")
      expect line.ends_with(" (1 strike)\n") or is_spared
    }

    expect show_patiently(4, "7\n").ends_with(" (1 strike)\n")
  })
}

test "whatever fails, a strike that its STOP counted is on the disk, and the passage stays" {
  at_the_resort(() => {
    _ = show_patiently(9, rides([7]))
    said = simulate(() => show_patiently(1, "7\n"))
    power_loss()
    if said.contains("(1 strike)") { expect staff("show memory 7")[0].ends_with(" (1 strike)") }
    expect show_patiently(2, "7\n").ends_with(" (1 strike)\n")
  })
}
