// Goes through every bucket of a memory, one at a time, while the lanes keep working.
import ./buckets { Branch, Bucket }
import ./layout { PageNumber }
import ./pages { Pages, Trouble }
import ./passes { Record, Suspect }

pub data Report { passes: Int = 0, buckets: Int = 0, depth: Int = 0, problems: List<Text> = [] }

pub fn Report.summary(self) -> Text {
  pass_count = @passes.with_noun("pass", "passes")
  bucket_count = @buckets.with_noun("bucket", "buckets")
  "{pass_count} with a passage, in {bucket_count}, at most {@depth.with_noun("split", "splits")} deep"
}

// A page, and the passes that are looked for there.
data Node { page: PageNumber, branch: Branch }

pub fn inspect(path: Path, lock_wait: Duration) -> Report {
  walk(path, lock_wait, _ => {})
}

// Returns the suspects in the order that they're listed in, and any problems that may hide others.
pub fn find_suspects(path: Path, lock_wait: Duration) -> (List<Suspect>, List<Text>) {
  claim before Pages.open(_, can_write) { not can_write }

  now = Clock.now()
  var suspects = List<Suspect>()
  report = walk(path, lock_wait, record => {
    if record.as_suspect(now) is some(suspect) { suspects.push(suspect) }
  })

  suspects.sort_by(suspect => (-suspect.strikes, suspect.pass))
  (suspects, report.problems)
}

// Calls `found` with each record that a lane would find, while its bucket is locked.
fn walk(path: Path, lock_wait: Duration, found: fn(Record)) -> Report {
  var report = Report {}
  var nodes: List<Node> = [Node { page: layout.first_bucket, branch: buckets.every_pass }]
  while nodes.pop() is some(node) {
    file = Pages.open(path, can_write: false)  // Closing it releases the page, whatever is found.
    deadline = Clock.monotonic() + lock_wait
    report.follow(file, node, deadline, edit nodes, found) catch Trouble(trouble) {
      locked = "page {node.page} is locked, so it wasn't checked"
      report.problems.push(if trouble is :busy { locked } else { "{trouble}" })
    }
  }

  report
}

fn Report.follow(
  edit self,
  file: Pages,
  node: Node,
  deadline: MonotonicTime,
  edit nodes: List<Node>,
  found: fn(Record),
) {
  match file.visit(node.page, node.branch, deadline) {
    :locked(bucket) => @add(node, bucket, found)
    :replaced(halves) => for side in reverse 0..=1 {
      branch = node.branch.half(side) else fail Trouble.damaged(node.page)
      nodes.push(Node { page: halves.on(side), branch })
    }
  }
}

fn Report.add(edit self, node: Node, bucket: Bucket, found: fn(Record)) {
  @buckets += 1
  @depth = max(@depth, node.branch.depth)
  var seen = Set<Int>()
  for slot in bucket.slots {
    record = slot else continue
    if record.passage is not none { @passes += 1 }
    if not node.branch.has(record.pass) or not seen.add(record.pass) {
      @problems.push("page {node.page} has a record of pass {record.pass} that no lane would find")
    } else {
      found(record)
    }
  }
}
