// Jobs, such as the pews for one church. parts.stet has the pieces that each needs.
import calls { Edit, Seen }
import time
import server/backend { Staff, User }
import ./access
import ./interruptions
import ./parts { ListedPart }
import ./planning { Layout }
import ./state { Job, State, Title }

// What the foreman types.
pub data Details { name: Title, due: time.Date? }

pub data JobHeading { key number: Int, details: Details, is_closed: Bool }

fn Details.new(job: Job) -> Details { Details { name: job.name, due: job.due } }

pub fn JobHeading.new(number: Int, job: Job) -> JobHeading {
  JobHeading { number, details: Details(job), is_closed: job.is_closed }
}

// The counts are of pieces. `unplaced` is how many the plan has no board for, and `waiting` how
// many it has in leftovers that aren't on the rack yet.
pub data JobSummary { heading: JobHeading, ordered: Int, cut: Int, unplaced: Int, waiting: Int }

// The jobs come in the order that they take their turns.
export query list(_: User, db: State) -> List<JobSummary> {
  var layouts = Map<Int, Layout>()
  for layout in take planning.all_layouts(db) { layouts[layout.job] = layout }
  headings = db.jobs.all().map(row => JobHeading(row.key(), row.value()))
  headings
    .sorted_by(it => planning.turn_key(it.number, it.details.due))
    .map(it => summarize(db, it, layouts.get(it.number) else Layout { job: it.number }))
}

fn summarize(db: State, heading: JobHeading, layout: Layout) -> JobSummary {
  listed = db.parts.all_with_key(it => it.job, heading.number).values()
  JobSummary {
    heading,
    ordered: listed.sum(part => Int(part.quantity)),
    cut: listed.sum(part => Int(part.cut_count)),
    unplaced: layout.unplaced.size,
    waiting: layout.cuts.sum(cut => if planning.waits(db, cut) { cut.pieces.size } else { 0 }),
  }
}

export query one(_: User, db: State, number: Int) -> JobHeading {
  JobHeading(number, access.job(db, number))
}

export mutation add(_: Staff, edit db: State, details: Details) -> Int {
  db.last_job_number += 1
  db.jobs.insert(db.last_job_number, Job { name: details.name, due: details.due })
  db.last_job_number
}

export mutation update(_: Staff, edit db: State, number: Int, change: Edit<Details>) -> Details {
  job = access.job(db, number)
  details = change.over(Details(job))
  db.jobs.put(number, Job { ..job, name: details.name, due: details.due })
  details
}

// A closed job has no plan, so it claims no timber.
export mutation set_closed(
  _: Staff,
  edit db: State,
  seen: Seen<JobHeading>,
  is_closed: Bool,
  accepted: Text? = none,
) {
  claim if succeeds { interruptions.is_made_knowingly(old db, db, accepted) }

  before = copy db
  number = seen.value.number
  job = access.job(db, number)
  seen.check_unchanged(JobHeading(number, job))
  db.jobs.put(number, Job { ..job, is_closed })
  interruptions.check(before, db, accepted)
}

// All that goes when a job is deleted.
pub data WholeJob { heading: JobHeading, listed: List<ListedPart> }

export mutation remove(_: Staff, edit db: State, seen: Seen<WholeJob>, accepted: Text? = none) {
  claim if succeeds { interruptions.is_made_knowingly(old db, db, accepted) }

  before = copy db
  number = seen.value.heading.number
  heading = JobHeading(number, access.job(db, number))
  seen.check_unchanged(WholeJob { heading, listed: parts.cutting_list(db, number) })
  for id in db.parts.all_with_key(it => it.job, number).keys() {
    if access.part(db, id).cut_count > 0 {
      fail calls.invalid(
        "Pieces have been cut for this job, so it stays on record. You can close it."
      )
    }

    db.parts.remove(id)
  }

  db.jobs.remove(number)
  interruptions.check(before, db, accepted)
}
