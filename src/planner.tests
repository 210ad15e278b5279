import ./areas { areas_in }
import ./geometry { Axis }
import ./samples { job_of }

fn marked_job(sheet_grain: Axis?, mark: Axis?) -> Job {
  var job = job_of((2000, 1000), ["aaabbbb"], [(600, 400), (700, 300)])
  job.sheet.grain = sheet_grain
  job.parts[1].label.grain = mark
  job
}

test "a part that follows the grain, or has no mark, is cut" {
  grain = each(Axis.all)
  expect areas_in(plan_cuts(marked_job(grain, grain)).plan).parts == 450_000
  expect areas_in(plan_cuts(marked_job(grain, none)).plan).parts == 450_000
}

test "a part that's drawn against the grain is refused" {
  grain = each(Axis.all)
  expect plan_cuts(marked_job(grain, grain.other())) fails :against_grain([1])
}

fn size_cut(job: Job) -> Text {
  plan_cuts(job).plan.pieces
    .filter(piece => not piece.is_leftover())
    .map(piece => "{piece.rect.size()}")
    .join(", ")
}

test "an unmarked part lies the way that it's clearly drawn, if that fits" {
  expect size_cut(job_of((2000, 1000), ["aaaaaa"], [(300, 900)])) == "900 x 300"
  expect size_cut(job_of((800, 1000), ["aaaaaa", "......", "......"], [(300, 900)])) == "300 x 900"
}

test "a slight difference in shape only turns a part that wouldn't fit" {
  expect size_cut(job_of((2000, 1000), ["aaaaaa"], [(900, 1000)])) == "900 x 1000"
  expect size_cut(job_of((2000, 999), ["aaaaaa"], [(900, 1000)])) == "1000 x 900"
}

test "a marked part is never turned, even if it would fit no other way" {
  var job = job_of((2000, 999), ["aaaaaa"], [(900, 1000)])
  job.sheet.grain = :across
  job.parts[0].label.grain = :across
  expect plan_cuts(job) fails :too_long(_)

  job.parts[0].label.size = Extent { width: 300, height: 900 }
  expect plan_cuts(job) fails :grain_in_doubt([0])
}

test "a box that's exactly 5 to 4 on the sheet isn't clearly the other way round" {
  // The box is 10 by 3 characters, in a drawing of 32 by 6.
  rows = List.filled_by(6, row => (if row < 3 { "aaaaaaaaaa" } else { "" }).pad_end(32, '.'))
  var job = job_of((2440, 1220), rows.map(row => row[..]), [(300, 900)])
  job.sheet.grain = :across
  job.parts[0].label.grain = :across
  expect size_cut(job) == "300 x 900"

  job.sheet.size.width += 1
  expect plan_cuts(job) fails :grain_in_doubt([0])
}

test "only a marked label that's wide by more than 5 to 4 is doubted for a tall box alone" {
  var job = job_of((2440, 1220), ["a"], [(501, 400)])
  job.sheet.grain = :across
  expect size_cut(job) == "501 x 400"

  job.parts[0].label.grain = :across
  expect plan_cuts(job) fails :grain_in_doubt([0])

  job.parts[0].label.size.width = 500
  expect size_cut(job) == "500 x 400"
}

test "a turned row is only blamed if it's too long as labeled too, counting its cut" {
  var job = job_of(
    (1202, 1000),
    ["aaaaaaaaabbbbbbbbb", "cccccccccccccccccc"],
    [(600, 900), (600, 900), (1300, 50)],
  )
  job.drawing = Extent { width: 18, height: 8 }
  expect plan_cuts(job) fails :too_long(Row { axis: :across, parts: [0, 1], length: 1803 })

  job.sheet.size.width = 1203
  expect plan_cuts(job) fails :too_long(Row { axis: :across, parts: [2], length: 1300 })
}

test "a part that's too long either way round is refused on the side that its label gives" {
  job = job_of((2440, 1220), ["aaaaaa"], [(300, 2500)])
  expect plan_cuts(job) fails :too_long(Row { axis: :down, parts: [0], length: 2500 })
}

fn refusal_for(reading: Reading, job: Job) -> Obstacle? {
  blanks = job.parts.map(part => Layout.single(part, reading.size_of(part, job), job.blade))
  _ = arrange(job, blanks) catch obstacle { return obstacle }
  none
}

fn length_of(row: Row, reading: Reading, job: Job) -> Int {
  row.parts.sum(at => reading.size_of(job.parts[at], job).along(row.axis) + job.blade) - job.blade
}

type Side = Int where 1 <= it <= 30

test "whatever the labels say, there's a plan or a true reason" (
  sides: [(Side, Side); 9],
  room: (Side, Side),
) {
  rows: [Str; 4] = each(["aabf", "debg", "dcch", "iiih"], ["abcc", "defg", "hhfg", "hhii"])
  job = job_of(
    (3 * room.0, 3 * room.1),
    rows,
    sides.map(((width, height)) => (Int(width), Int(height))),
  )
  _ = plan_cuts(job) catch obstacle {
    is_misjudged = refusal_for(:clear_shapes, job) is some(:too_long(first))
      and length_of(first, :as_written, job) <= job.sheet.size.along(first.axis)
    reading: Reading = if is_misjudged { :as_written } else { :clear_shapes }
    expect refusal_for(reading, job) == obstacle

    if obstacle is :too_long(row) {
      expect row.length == length_of(row, reading, job)
      expect row.length > job.sheet.size.along(row.axis)
      expect length_of(row, :as_written, job) > job.sheet.size.along(row.axis)
    } else {
      // It takes four rectangles to interlock.
      expect obstacle.culprits().size > 0 and obstacle.culprits().all(parts => parts.size >= 4)
    }
  }
}

test "with room to spare, parts stay beside and below their neighbors" (sides: [(Side, Side); 4]) {
  job = job_of(
    (500, 500),
    ["aab", "cdb"],
    sides.map(((width, height)) => (Int(width), Int(height))),
  )
  plan = plan_cuts(job).plan
  [a, b, c, d] = job.parts.filter_map(
    part => plan.pieces.first_where(piece => piece.part() == part)?.rect
  ) else panic("a part is missing")
  expect a.right < b.left and c.right < d.left and d.right < b.left
  expect a.bottom < c.top and a.bottom < d.top
}
