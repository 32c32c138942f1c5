import system { FakeDisk }

with Fs, Disk, FileInfo, FileControl = FakeDisk.new()

fn opened(can_write: Bool = true) -> Pages {
  create("memory")
  Pages.open("memory", can_write)
}

test "a saved record survives a power cut, and another lane's start" {
  opened().save_record(1, 4, Record { pass: 7 })
  Disk.restart(each(0..4))
  expect opened().read(1, buckets.every_pass) is :bucket(bucket)
    and bucket.slots[4] == Record { pass: 7 }
}

test "a file that isn't a memory is refused, and left alone" {
  contents = copy each("", "a list of the season's pass holders").bytes
  Fs.files["memory"] = contents
  expect opened() fails Trouble.not_a_memory
  expect io.read("memory") == contents
}

test "a page's lock keeps others from that page alone, until it's released" {
  (first, second) = (opened(), opened())
  first.lock(1, Clock.monotonic())
  expect second.lock(1, Clock.monotonic() + 1s) fails Trouble.busy
  second.lock(2, Clock.monotonic())
  first.unlock(1)
  second.lock(1, Clock.monotonic())
}

test "readers share a page" {
  (first, second) = (opened(can_write: false), opened(can_write: false))
  first.lock(1, Clock.monotonic())
  second.lock(1, Clock.monotonic())
  expect opened().lock(1, Clock.monotonic()) fails Trouble.busy
}

test "a gate is open for one pass, until its lane closes the file" {
  var lanes: List<Pages> = [opened()]
  lanes[0].mark_gate_open(7)
  expect opened().is_gate_open(7) and not opened().is_gate_open(8)
  lanes.clear()
  expect not opened().is_gate_open(7)
}

test "a splitter passes over pages that another has locked, or has filled since it looked" {
  (first, second) = (opened(), opened())
  expect first.lock_new_pages() == Halves { zeros: 2, ones: 3 }
  half = Half { branch: buckets.every_pass, bucket: Bucket.empty() }
  expect second.add_halves(half, half) == Halves { zeros: 4, ones: 5 }

  Disk.size.answer_next(:ok(4 * page_size))
  expect opened().lock_new_pages() == Halves { zeros: 6, ones: 7 }
  first.release(Halves { zeros: 2, ones: 3 })
}

test "a splitter that's overtaken and then freezes holds up none of the other's buckets" {
  (slow, quick) = (opened(), opened())
  half = Half { branch: buckets.every_pass, bucket: Bucket.empty() }
  halves = quick.add_halves(half, half)

  // It saw the file's size before those were added, and gets no further than its second look.
  Disk.size.answer_next(:ok(2 * page_size))
  Disk.size.answer_next(:failed(:other))
  expect slow.lock_new_pages() fails io.Error { .. }
  opened().lock(halves.on(each(0, 1)), Clock.monotonic())
}
