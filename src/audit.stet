// Goes through every bucket of a memory, one at a time, while the lanes keep working.
import ./buckets { Bucket, Depth }
import ./layout { PageNumber }
import ./pages { Pages, Trouble }

pub data Report { passes: Int = 0, buckets: Int = 0, depth: Int = 0, problems: List<Text> = [] }

pub fn Report.summary(self) -> Text {
  passes = @passes.with_noun("pass", "passes")
  bucket_count = @buckets.with_noun("bucket", "buckets")
  "{passes} with a passage, in {bucket_count}, at most {@depth.with_noun("split", "splits")} deep"
}

// A page, and the lowest `depth` bits of the passes that are looked for there.
data Branch { page: PageNumber, depth: Depth, low_bits: Int }

pub fn inspect(path: Path, lock_wait: Duration) -> Report {
  var report = Report {}
  var branches: List<Branch> = [Branch { page: layout.first_bucket, depth: 0, low_bits: 0 }]
  while branches.pop() is some(branch) {
    file = Pages.open(path, can_write: false)  // Closing it releases the page, whatever is found.
    deadline = Clock.monotonic() + lock_wait
    report.follow(file, branch, deadline, edit branches) catch Trouble(trouble) {
      locked = "page {branch.page} is locked, so it wasn't checked"
      report.problems.push(if trouble is :busy { locked } else { "{trouble}" })
    }
  }

  report
}

fn Report.follow(
  edit self,
  file: Pages,
  branch: Branch,
  deadline: MonotonicTime,
  edit branches: List<Branch>,
) {
  match file.visit(branch.page, deadline) {
    :locked(bucket) => @add(branch, bucket)
    :replaced(halves) => {
      depth = Depth.of(branch.depth + 1) else fail Trouble.damaged(branch.page)
      branches.push(Branch {
        page: halves.ones,
        depth,
        low_bits: branch.low_bits + (1 << branch.depth),
      })

      branches.push(Branch { page: halves.zeros, depth, low_bits: branch.low_bits })
    }
  }
}

fn Report.add(edit self, branch: Branch, bucket: Bucket) {
  @buckets += 1
  @depth = max(@depth, branch.depth)
  var seen = Set<Int>()
  for slot in bucket.slots {
    record = slot else continue
    if record.passage is not none { @passes += 1 }
    if record.pass % (1 << branch.depth) != branch.low_bits or not seen.add(record.pass) {
      @problems.push(
        "page {branch.page} has a record of pass {record.pass} that no lane would find"
      )
    }
  }
}
