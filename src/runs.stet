// Joins a volunteer's shifts for the list. Shifts that overlap or touch belong to the same run.
import ./intervals { Interval, joined, minutes_per_day }
import ./schedule { AskedSpan, Span, Volunteer }

// A longer run reads better day by day.
const longest_joined = minutes_per_day

// Returns each run as one shift, or as it was if it's too long. The shifts have to be in order.
fn join_short_runs(shifts: [Interval]) -> List<Interval> {
  var listed = List<Interval>(), next = 0
  for run in joined(shifts) {
    first = next
    while next < shifts.size and shifts[next].start < run.end { next += 1 }

    if run.end - run.start <= longest_joined {
      listed.push(run)
    } else {
      listed.extend(shifts[first..next])
    }
  }

  listed
}

// Returns, in order, each shift to list that has any of its time in the span, with short runs
// joined. None is cut to fit the span.
pub fn listed_shifts(volunteer: Volunteer, span: AskedSpan) -> List<Interval> {
  // A run may go on outside the span. A day on each side is enough to find its ends, or to see that
  // it's too long.
  wider = Span { first: span.first - 1, last: span.last + 1 }
  var listed = join_short_runs(volunteer.shifts(wider))
  listed.retain(shift => shift.overlaps(span.interval()))
  listed
}
