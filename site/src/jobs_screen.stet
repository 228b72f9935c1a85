// The list of jobs.
import icons { Icon }
import ../../share/names { isolated }
import ../../src/account
import ../../src/jobs { JobSummary }
import ./job_heading { DueDate, NewJobDialog }
import ./layout { Workshop }

view JobsScreen() at "/jobs" in Workshop {
  live me = await Server.account.me()
  live all_jobs = await Server.jobs.list()
  live open = @all_jobs.filter(job => not job.heading.is_closed)
  live closed = @all_jobs
    .filter(job => job.heading.is_closed)
    .map(job => job.heading)
    .sorted_by(job => -job.number)
  var is_adding = false

  <title>"Jobs"</title>
  <header>
    <h1>"Jobs"</h1>
    if @me.is_foreman {
      <button class="primary" on.click={@is_adding = true}>
        <Icon name={icons.plus}/>"New job"
      </button>
    }
  </header>
  if @open.is_empty() { <p class="empty">"There are no open jobs."</p> }
  <ul class="job-cards">
    for job in @open key job.heading.number { <JobCard summary={job}/> }
  </ul>
  if not @closed.is_empty() {
    <details>
      <summary>"Closed jobs ({@closed.size})"</summary>
      <ul class="list">
        for job in @closed {
          <li><a href="/jobs/{job.number}">{isolated(job.details.name)}</a></li>
        }
      </ul>
    </details>
  }
  if @is_adding { <NewJobDialog on.close={@is_adding = false}/> }
}

view JobCard(summary: JobSummary) {
  live job = summary.heading

  <li class="card stack">
    <hgroup>
      <h2><a href="/jobs/{@job.number}">{isolated(@job.details.name)}</a></h2>
      <p><DueDate job={@job}/></p>
    </hgroup>
    <progress aria-label="Pieces cut" max={max(summary.ordered, 1)} value={summary.cut}></progress>
    <p class="row">
      <span class="progress">
        "{summary.cut} of {summary.ordered.with_noun("piece", "pieces")} cut"
      </span>
      if summary.unplaced > 0 {
        <span class="badge danger end">"No board for {summary.unplaced}"</span>
      } else if summary.waiting > 0 {
        <span class="badge warning end">
          {summary.waiting.with_noun("piece waits", "pieces wait")}
        </span>
      } else if summary.cut < summary.ordered {
        <span class="badge end">"Ready to cut"</span>
      } else if summary.ordered > 0 {
        <span class="badge success end">"All cut"</span>
      }
    </p>
  </li>
}
